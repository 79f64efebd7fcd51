// What's left to chance has to be even, or a family would learn to read it. These tests look at
// what the players are told, over many deals in which nobody picks a cupboard.
import random
import ./alibi { alibi_for }
import ./clues { clues_for, whisper_to }
import ./deal { Deal }
import ./helpers { round_with_spare }
import ./night { Night }
import ./pantry { Cupboard }
import ./roles { Role }
import ./round { Round }

const seats = 5
const deal_count = 6000

// Counts what `notice` finds in each night. There have to be just so many `kinds` of finding, and
// each has to come up within four standard deviations of its share. The seeds are fixed.
fn expect_even(kinds: Int, notice: fn(Night) -> List<Text>, players: Size = seats) {
  cast = Role.all.filter(role => role != :fox or players >= 5)
  var times = Map<Text, Int>()
  for seed in 0..deal_count {
    var rng = random.new(seed)
    deal = Deal.shuffled(cast, players, edit rng) else panic("the cast was refused")
    for finding in notice(Night(Round(deal))) { times.get_or_insert(finding, 0) += 1 }
  }

  expect times.size == kinds
  share = F64(times.values().sum()) / F64(kinds)
  expect times.filter((_, count) => (F64(count) - share).abs() > 4.0 * share.sqrt()).is_empty()
}

fn wandered_to(night: Night, seat: Size) -> Str {
  :went_to(cupboard) = clues_for(night, seat)[0].fact else panic("the first clue is the route")
  cupboard.name
}

// Whose footprints this player found, and the one or two cupboards that they might lead to.
fn trail_found(night: Night, seat: Size) -> (Size, List<Cupboard>) {
  for clue in clues_for(night, seat) {
    if clue.fact is :clear_trail(tracked, cupboard) { return (tracked, [cupboard]) }
    if clue.fact is :smudged_trail(tracked, a, b) { return (tracked, [a, b]) }
  }

  panic("everyone finds footprints")
}

// The real cupboard and the false one, unless the footprints are clear.
fn real_and_false(night: Night, seat: Size) -> (Cupboard, Cupboard)? {
  (tracked, cupboards) = trail_found(night, seat)
  [a, b] = cupboards else return none
  if night.stood_at(tracked) == a { (a, b) } else { (b, a) }
}

fn steps_to_false(night: Night, seat: Size) -> Int? {
  (real, decoy) = try real_and_false(night, seat)
  (Int(decoy) - Int(real)).floor_mod(6)
}

fn holders(night: Night, roles: [Role]) -> List<Size> {
  roles.filter_map(role => night.round.deal.holder_of(role))
}

// The crooks are in every deal and the others aren't, so the two are counted apart.
const crooks: List<Role> = [:raccoon, :fox]
const innocents: List<Role> = Role.all.filter(role => not crooks.has(role))

test "a player who doesn't tap is as likely to wander to any cupboard, whatever their role" {
  roles = each(crooks, innocents)
  expect_even(roles.size * 6, night => {
    holders(night, roles).map(seat => "{night.role_of(seat).name} {wandered_to(night, seat)}")
  })
}

test "where one player wanders says nothing about where the next does" {
  expect_even((seats - 1) * 6 * 6, night => {
    night.seats()[1..]
      .map(seat => "{seat} {wandered_to(night, seat - 1)} {wandered_to(night, seat)}")
  })
}

test "of two cupboards that smudged footprints might lead to, each is as often the real one" {
  expect_even(6 * 5, night => {
    night.seats()
      .filter_map(seat => real_and_false(night, seat))
      .map(it => "{it.0.name} {it.1.name}")
  })
}

test "the false cupboard is as likely to be any other, whoever left the footprints" {
  roles = each(crooks, innocents)
  expect_even(roles.size * 5, night => night.seats().filter_map(seat => {
    role = night.role_of(trail_found(night, seat).0)
    if roles.has(role) { "{role.name} {try steps_to_false(night, seat)}" } else { none }
  }))
}

test "a player's smudge says nothing about where they wandered, or about the next player's" {
  expect_even(6 * 5 * 5, night => night.seats()[1..].filter_map(seat => {
    smudges = "{try steps_to_false(night, seat - 1)} {try steps_to_false(night, seat)}"
    "{wandered_to(night, seat)} {smudges}"
  }))
}

test "whose footprints a player finds is no hint as to who the Raccoon is" {
  expect_even(seats * (seats - 1) * seats, night => night.seats().map(seat => {
    "{seat} tracks {trail_found(night, seat).0}, and it's {night.round.deal.raider()}"
  }))
}

test "the crooks are as likely to sit anywhere" {
  expect_even(seats * (seats - 1), night => [
    "{holders(night, crooks)[0]} {holders(night, crooks)[1]}",
  ])
}

test "every seat gets each innocent role as often" {
  expect_even(seats * innocents.size, night => {
    holders(night, innocents).map(seat => "{seat} {night.role_of(seat).name}")
  })
}

test "the Raccoon is as likely to be told any innocent role to hide behind" {
  expect_even(innocents.size, night => {
    deal = night.round.deal
    if whisper_to(deal, deal.raider()) is some(:nobody_is(role)) { [role.name] } else { [] }
  })
}

test "at every size of table, the Raccoon's seat, tracker, wandering and smudge are even" {
  set_time_limit(2m)
  players: Size = each(3, 4, 5, 6, 7, 8)
  expect_even(
    players * (players - 1),
    night => ["{night.round.deal.raider()} {raccoon_tracker(night)}"],
    players: players,
  )
  expect_even(6 * 5, night => {
    steps = steps_to_false(night, raccoon_tracker(night)) else return []
    ["{wandered_to(night, night.round.deal.raider())} {steps}"]
  }, players: players)
}

fn raccoon_tracker(night: Night) -> Size {
  night.seats().first_where(seat => trail_found(night, seat).0 == night.round.deal.raider())
    else panic("everyone is tracked")
}

test "wherever the Raccoon sits, the scapegoat is as likely to sit anywhere else" {
  set_time_limit(2m)
  expect_even(seats * (seats - 1), night => [
    "{night.round.deal.raider()} blames {alibi_for(night).scapegoat}",
  ])
}

test "of three alibis that tie, each comes up as often, wherever the Raccoon sits" {
  set_time_limit(2m)
  plans = [(Role.raccoon, Cupboard.yellow), (:tortoise, :blue), (:hound, :blue)]
  expect_even(3 * seats, night => {
    alibi = alibi_for(Night(round_with_spare(plans, :owl, luck: night.round.deal.alibi_luck)))
    :went_to(cupboard) = alibi.lines[0].fact else panic("the first line is the route")
    ["{night.round.deal.raider()} {cupboard.name} {alibi.scapegoat}"]
  })
}
