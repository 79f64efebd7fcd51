// What each clue means. This is the standard that clues.stet is proved to meet, so it looks only at
// the deal, the picks and the pantry at each hour. Looking up a pantry, and a snack or a lock in
// it, is all the code that it shares with the clues. cards.stet says what's in those pantries.
import ./cards { midnight, role_at, set_out_for, woke_at }
import ./clues { Clue }
import ./night { Night }
import ./pantry { Cupboard }
import ./roles { Seat, dawn }

// Whether a clue that's given to `reader` is true of the hour that it names.
pub spec fn is_true(night: Night, reader: Seat, clue: Clue) -> Bool {
  before = night.pantry_at(clue.hour)
  after = night.pantry_at(min(clue.hour + 1, dawn))
  is_awake = woke_at(night, reader) == clue.hour

  match clue.fact {
    :went_to(cupboard) => is_awake and set_out_for(night, reader) == cupboard
    :saw(cupboard, snack) =>
      is_awake and not before.is_locked(cupboard) and before.snack_in(cupboard) == snack
    :found_locked(cupboard) => is_awake and before.is_locked(cupboard)
    :locked_away(cupboard, snack) => is_awake
      and not before.is_locked(cupboard)
      and after.is_locked(cupboard)
      and after.snack_in(cupboard) == snack
    :swapped(a, from_a, b, from_b) => is_awake
      and a != b
      and (before.snack_in(a), before.snack_in(b)) == (from_a, from_b)
      and (after.snack_in(a), after.snack_in(b)) == (from_b, from_a)
    :stole(cupboard, snack) => is_awake
      and role_at(night, reader) == :raccoon
      and before.snack_in(cupboard) == snack
      and after.stolen.has(snack)
    :earlier_visitors(cupboard, count) => is_awake
      and count == seats(night).count(seat => had_stood_at(night, seat, cupboard, clue.hour))
    :last_visitor(cupboard, none) =>
      is_awake and seats(night).all(seat => not had_stood_at(night, seat, cupboard, clue.hour))
    :last_visitor(cupboard, some(last)) => is_awake
      and had_stood_at(night, last, cupboard, clue.hour)
      and every seat in seats(night) {
        if had_stood_at(night, seat, cupboard, clue.hour) {
          woke_at(night, seat) <= woke_at(night, last)
        }
      }
    :later_visitors(cupboard, count) => clue.hour == dawn
      and count == seats(night).count(seat => {
        woke_at(night, reader) < woke_at(night, seat) < clue.hour
          and set_out_for(night, seat) == cupboard
      })
    :missing(snack) => before.stolen == [snack] and before.cupboard_of(snack) is none
    :clear_trail(seat, cupboard) => had_stood_at(night, seat, cupboard, clue.hour)
    :smudged_trail(seat, a, b) => Int(a) < Int(b)
      and (had_stood_at(night, seat, a, clue.hour) or had_stood_at(night, seat, b, clue.hour))
  }
}

spec fn seats(night: Night) -> [Int] { range_list(0, night.round.deal.hands.size) }

pub spec fn had_stood_at(night: Night, seat: Int, cupboard: Cupboard, hour: Int) -> Bool {
  0 <= seat < night.round.deal.hands.size
    and woke_at(night, seat) < hour
    and has_footprints_at(night, seat, cupboard)
}

// The Raccoon's footprints lead to the cupboard that was emptied at midnight, and everyone else's
// to the one that they set out for.
spec fn has_footprints_at(night: Night, seat: Int, cupboard: Cupboard) -> Bool {
  if role_at(night, seat) != :raccoon { return set_out_for(night, seat) == cupboard }
  night.pantry_at(midnight).snack_in(cupboard) is not none
    and night.pantry_at(midnight + 1).snack_in(cupboard) is none
}
