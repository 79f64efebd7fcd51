// Who holds which role. All of a game's luck is drawn here, before the device is first passed.
import json { Json }
import random
import ./pantry { Cupboard }
import ./roles { Role, Seat, cast_problem, max_players, min_players }

pub type Steps = Int where 1 <= it <= 5

pub data Hand {
  role: Role,
  // Where this player ends up if their turn runs out before they pick a cupboard.
  wanders_to: Cupboard,
  // The player whose footprints this one finds at dawn.
  tracks: Seat,
  // How many cupboards clockwise of the real footprints the smudged ones lead.
  smudge: Steps,
}

// `cover` is a role that nobody holds, which the Raccoon can safely pretend to be.
pub type Deal {
  pub readonly hands: List<Hand>,
  pub readonly cover: Role,
  // This settles a tie between alibis. A game that was saved without it never has an alibi.
  pub readonly alibi_luck: u32 = 0,
}
  claim is_fair(@hands, @cover)

pub Deal is Json

fn is_fair(hands: [Hand], cover: Role) -> Bool {
  seats = hands.size
  min_players <= seats <= max_players
    and hands.any(hand => hand.role == :raccoon)
    and hands.all(hand => hand.role != cover and hand.tracks < seats)
    and has_no_role_twice(hands)
}

fn has_no_role_twice(hands: [Hand]) -> Bool {
  claim result == every a in 0..hands.size {
    every b in 0..a { hands[a].role != hands[b].role }
  }

  for a in 0..hands.size {
    for b in 0..a {
      if hands[a].role == hands[b].role { return false }
    }
  }

  true
}

pub fn Deal.of(take hands: List<Hand>, cover: Role, alibi_luck: u32 = 0) -> Deal? {
  claim (result is not none) == is_fair(hands, cover)
  claim if result is some(deal) { deal.hands == hands and deal.cover == cover }

  if is_fair(hands, cover) { Deal { hands, cover, alibi_luck } } else { none }
}

// The crooks in the cast are always dealt. Returns none if the cast doesn't suit this many players.
pub fn Deal.shuffled(cast: [Role], player_count: Size, edit rng: random.Rng) -> Deal? {
  claim (result is not none)
    == (3 <= player_count <= 8 and cast_problem(cast, player_count) is none)

  // A role from outside the cast, whether dealt or given as cover, would be spotted at once.
  claim if result is some(deal) {
    deal.hands.size == player_count
      and cast.has(deal.cover)
      and deal.hands.all(hand => cast.has(hand.role))
  }

  claim if result is some(deal) { deal.cover is not :raccoon | :fox }
  claim if result is some(deal) { deal.hands.any(hand => hand.role == :fox) == cast.has(:fox) }
  claim if result is not none and cast.has(:fox) { player_count >= 5 }

  if player_count < min_players or cast_problem(cast, player_count) is not none { return none }

  var deck = Role.all.filter(role => cast.has(role))
  prove deck.all_distinct(role => role)
  rng.shuffle(edit deck)
  prove deck.all_distinct(role => role)
  deck.sort_by(role => not role.is_crook())

  // The deck has no role twice, so the crooks are its top two cards and can't be cut off.
  prove deck.all_distinct(role => role)
  prove every a in 0..deck.size {
    every b in 0..a { deck[a] != deck[b] }
  }

  prove every at in 2..deck.size {
    if deck[at].is_crook() { deck[0].is_crook() and deck[1].is_crook() }
  }

  prove every at in 2..deck.size { not deck[at].is_crook() }
  prove if cast.has(:fox) { deck[0] == :fox or deck[1] == :fox }
  prove deck[0] == :raccoon or deck[1] == :raccoon
  cover = deck[player_count]
  deck.truncate(player_count)
  rng.shuffle(edit deck)

  // The second shuffle only changes who gets which.
  prove deck.has(:raccoon) and deck.has(:fox) == cast.has(:fox)
  prove every role in deck { role != cover and cast.has(role) }
  prove every a in 0..deck.size {
    every b in 0..a { deck[a] != deck[b] }
  }

  tracked = tracking_ring(player_count, edit rng)
  var hands = List<Hand>()
  for seat, role in deck {
    invariant hands.size == seat
    invariant every at, hand in hands { hand.role == deck[at] and hand.tracks < player_count }

    wanders_to = Cupboard.all[rng.below(Cupboard.all.size)]
    hands.push(Hand { role, wanders_to, tracks: tracked[seat], smudge: 1 + rng.below(5) })
  }

  // So the deal is fair, and is never refused.
  prove hands.any(hand => hand.role == :raccoon)
  Deal.of(hands, cover, alibi_luck: u32.wrap(rng.next()))
}

// Puts the seats in a random ring, so that everyone is tracked by exactly one other player.
fn tracking_ring(player_count: Size, edit rng: random.Rng) -> List<Seat> {
  claim result.size == player_count and result.all(seat => seat < player_count)

  var ring: List<Seat> = List.filled_by(player_count, seat => seat)
  rng.shuffle(edit ring)
  var tracked: List<Seat> = List.filled(player_count, 0)
  for at, seat in ring { tracked[seat] = ring[(at + 1) % player_count] }
  tracked
}

pub fn Deal.holder_of(self, role: Role) -> Seat? {
  claim every seat, hand in @hands { (result == seat) == (hand.role == role) }

  @hands.find_where(hand => hand.role == role)
}

pub fn Deal.raider(self) -> Seat {
  claim result < @hands.size and @hands[result].role == :raccoon

  @holder_of(:raccoon) else panic("every deal has a Raccoon")
}

// The deal of a pretend night, in which the Raccoon's player holds the cover, the scapegoat is the
// Raccoon, and the scapegoat's own role is spare.
pub fn Deal.framing(self, scapegoat: Seat) -> Deal {
  require scapegoat < @hands.size and @hands[scapegoat].role != :raccoon

  var hands = @hands
  hands[@raider()].role = @cover
  hands[scapegoat].role = :raccoon
  Deal { ..self, hands, cover: @hands[scapegoat].role }
}
