// What each player learns in private. truth.stet says what it means for a clue to be true.
import ./deal { Deal, Steps }
import ./entitlement { owed_for_deed, topic_of, topics_owed }
import ./night { Night, reach, swap_partner }
import ./pantry { Cupboard, Pantry, Snack, shelf_of }
import ./roles { Hour, Role, Seat, dawn }
import ./truth { had_stood_at, is_true }

pub type Fact =
  | went_to(Cupboard)
  | saw(Cupboard, Snack?)
  | found_locked(Cupboard)
  | locked_away(Cupboard, Snack?)
  | swapped(Cupboard, Snack?, Cupboard, Snack?)
  | stole(Cupboard, Snack)
  | earlier_visitors(Cupboard, Int)
  | last_visitor(Cupboard, Seat?)
  | later_visitors(Cupboard, Int)
  | missing(Snack)
  | clear_trail(Seat, Cupboard)
  | smudged_trail(Seat, Cupboard, Cupboard)

pub data Clue { hour: Hour, fact: Fact }

// What a crook is told along with their role.
pub type Whisper = nobody_is(Role) | raccoon_is(Seat)

// This is given only the deal, so going last on the first pass tells a player nothing extra.
pub fn whisper_to(deal: Deal, seat: Seat) -> Whisper? {
  claim (result is none) == not deal.hands[seat].role.is_crook()
  claim if result is some(:nobody_is(role)) { deal.hands.all(hand => hand.role != role) }
  claim if result is some(:raccoon_is(raider)) { deal.hands[raider].role == :raccoon }
  claim if deal.hands[seat].role == :raccoon { result == Whisper.nobody_is(deal.cover) }
  claim (result is some(:raccoon_is(_))) == (deal.hands[seat].role == :fox)

  match deal.hands[seat].role {
    :raccoon => :nobody_is(deal.cover)
    :fox => :raccoon_is(deal.raider())
    else => none
  }
}

pub fn clues_for(night: Night, seat: Seat) -> List<Clue> {
  require seat < night.round.player_count()
  claim every clue in result { is_true(night, seat, clue) }

  claim result.map(topic_of) == topics_owed(night, seat)

  // Nobody is left with nothing to read.
  claim result.size >= 4

  var clues: List<Clue> = [own_clue(night, seat, :went_to(night.round.destination(seat)))]
  match night.role_of(seat).deed {
    :locks => clues.push(locking(night, seat))
    :moves => clues.push(swapping(night, seat))
    :peeks => clues += peeking(night, seat)
    :raids => clues += raiding(night, seat)
  }

  clues.push(what_is_missing(night, seat))
  clues.push(trail(night, seat))
  if clues[1].fact is :locked_away(..) { clues.push(later_visitors(night, seat)) }
  clues
}

// A clue about the hour in which this player woke.
fn own_clue(night: Night, seat: Seat, fact: Fact) -> Clue {
  Clue { hour: night.hour_of(seat), fact }
}

fn locking(night: Night, seat: Seat) -> Clue {
  require night.role_of(seat).deed == :locks
  claim is_true(night, seat, result) and [topic_of(result)] == owed_for_deed(night, seat)

  pantry = night.pantry_at(night.hour_of(seat))
  cupboard = night.round.destination(seat)
  if pantry.is_locked(cupboard) { return own_clue(night, seat, :found_locked(cupboard)) }
  own_clue(night, seat, :locked_away(cupboard, pantry.snack_in(cupboard)))
}

fn swapping(night: Night, seat: Seat) -> Clue {
  require night.role_of(seat).deed == :moves
  claim is_true(night, seat, result) and [topic_of(result)] == owed_for_deed(night, seat)

  pantry = night.pantry_at(night.hour_of(seat))
  a = night.round.destination(seat)
  b = swap_partner(night.role_of(seat), a)
  if pantry.is_locked(a) { return own_clue(night, seat, :found_locked(a)) }
  if pantry.is_locked(b) { return own_clue(night, seat, :found_locked(b)) }
  own_clue(night, seat, :swapped(a, pantry.snack_in(a), b, pantry.snack_in(b)))
}

fn raiding(night: Night, seat: Seat) -> List<Clue> {
  require night.role_of(seat) == :raccoon
  claim result.size >= 1 and every clue in result { is_true(night, seat, clue) }
  claim result.map(topic_of) == owed_for_deed(night, seat)

  cupboard = night.round.destination(seat)
  theft = own_clue(night, seat, :stole(night.stood_at(seat), night.loot()))
  if night.stood_at(seat) == cupboard { return [theft] }
  [own_clue(night, seat, :found_locked(cupboard)), theft]
}

fn peeking(night: Night, seat: Seat) -> List<Clue> {
  require night.role_of(seat).deed == :peeks
  claim result.size >= 1 and every clue in result { is_true(night, seat, clue) }
  claim result.map(topic_of) == owed_for_deed(night, seat)

  role = night.role_of(seat)
  cupboard = night.round.destination(seat)
  var clues = reach(role, cupboard).map(it => glimpse(night, seat, it))
  if night.pantry_at(role.hour()).is_locked(cupboard) { return clues }
  if role == :mouse { clues.push(earlier_visitors(night, seat, cupboard)) }
  if role == :hound { clues.push(last_visitor(night, seat, cupboard)) }
  clues
}

fn glimpse(night: Night, seat: Seat, cupboard: Cupboard) -> Clue {
  pantry = night.pantry_at(night.hour_of(seat))
  if pantry.is_locked(cupboard) { return own_clue(night, seat, :found_locked(cupboard)) }
  own_clue(night, seat, :saw(cupboard, pantry.snack_in(cupboard)))
}

fn was_there_first(night: Night, other: Seat, seat: Seat, cupboard: Cupboard) -> Bool {
  night.hour_of(other) < night.hour_of(seat) and night.stood_at(other) == cupboard
}

fn earlier_visitors(night: Night, seat: Seat, cupboard: Cupboard) -> Clue {
  claim is_true(night, seat, result)

  prove every other in 0..night.round.player_count() {
    was_there_first(night, other, seat, cupboard)
      == had_stood_at(night, other, cupboard, night.hour_of(seat))
  }

  count = night.seats().count(other => was_there_first(night, other, seat, cupboard))
  own_clue(night, seat, :earlier_visitors(cupboard, count))
}

fn last_visitor(night: Night, seat: Seat, cupboard: Cupboard) -> Clue {
  claim is_true(night, seat, result)

  visitors = night.seats().filter(other => was_there_first(night, other, seat, cupboard))
  own_clue(night, seat, :last_visitor(cupboard, visitors.max_by(other => night.hour_of(other))))
}

fn later_visitors(night: Night, seat: Seat) -> Clue {
  claim is_true(night, seat, result)

  cupboard = night.round.destination(seat)
  count = night.seats().count(other => {
    night.hour_of(other) > night.hour_of(seat) and night.round.destination(other) == cupboard
  })

  Clue { hour: dawn, fact: :later_visitors(cupboard, count) }
}

fn what_is_missing(night: Night, seat: Seat) -> Clue {
  proved require seat < night.round.player_count()
  claim is_true(night, seat, result)

  Clue { hour: dawn, fact: :missing(night.loot()) }
}

fn trail(night: Night, seat: Seat) -> Clue {
  claim is_true(night, seat, result)

  // The smudge that was dealt is the one that's used.
  claim if result.fact is :smudged_trail(tracked, first, second) {
    (first, second) == smudged(night.stood_at(tracked), night.round.deal.hands[seat].smudge)
  }

  hand = night.round.deal.hands[seat]
  real = night.stood_at(hand.tracks)
  if hand.role == :rooster {
    return Clue { hour: dawn, fact: :clear_trail(hand.tracks, real) }
  }

  (first, second) = smudged(real, hand.smudge)
  Clue { hour: dawn, fact: :smudged_trail(hand.tracks, first, second) }
}

// The two are named in a fixed order, so the wording doesn't say which is real.
fn smudged(real: Cupboard, smudge: Steps) -> (Cupboard, Cupboard) {
  decoy = Cupboard.all[(Int(real) + smudge) % Cupboard.all.size]
  if Int(real) < Int(decoy) { (real, decoy) } else { (decoy, real) }
}

const all_smudges: List<Steps> = [1, 2, 3, 4, 5]

// Whichever of two cupboards is the real one, exactly one of the five smudges names that pair. So
// if the smudges are dealt evenly, the pair is no hint as to which it is.
pub proof fn either_cupboard_could_be_real(first: Cupboard, second: Cupboard, real: Cupboard) {
  require Int(first) < Int(second) and (real == first or real == second)
  claim all_smudges.count(smudge => smudged(real, smudge) == (first, second)) == 1
}
