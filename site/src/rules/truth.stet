// What each clue means. This is the standard that clues.stet is proved to meet, so it looks only at
// the record of the night, and shares no code with the clues.
import ./clues { Clue }
import ./night { Night }
import ./pantry { Cupboard }
import ./roles { Seat, dawn }

// Whether a clue that's given to `reader` is true of the hour that it names.
pub spec fn is_true(night: Night, reader: Seat, clue: Clue) -> Bool {
  before = night.pantry_at(clue.hour)
  after = night.pantry_at(min(clue.hour + 1, dawn))
  is_awake = woke_at(night, reader) == clue.hour

  match clue.fact {
    :went_to(cupboard) => is_awake and night.round.destination(reader) == cupboard
    :saw(cupboard, snack) => not before.is_locked(cupboard) and before.snack_in(cupboard) == snack
    :found_locked(cupboard) => before.is_locked(cupboard)
    :locked_away(cupboard, snack) => is_awake
      and not before.is_locked(cupboard)
      and after.is_locked(cupboard)
      and after.snack_in(cupboard) == snack
    :swapped(a, from_a, b, from_b) => is_awake
      and a != b
      and (before.snack_in(a), before.snack_in(b)) == (from_a, from_b)
      and (after.snack_in(a), after.snack_in(b)) == (from_b, from_a)
    :stole(cupboard, snack) =>
      is_awake and before.snack_in(cupboard) == snack and after.stolen.has(snack)
    :earlier_visitors(cupboard, count) =>
      count == night.seats().count(seat => had_stood_at(night, seat, cupboard, clue.hour))
    :last_visitor(cupboard, none) =>
      night.seats().all(seat => not had_stood_at(night, seat, cupboard, clue.hour))
    :last_visitor(cupboard, some(last)) => had_stood_at(night, last, cupboard, clue.hour)
      and every seat in night.seats() {
        if had_stood_at(night, seat, cupboard, clue.hour) {
          woke_at(night, seat) <= woke_at(night, last)
        }
      }
    :later_visitors(cupboard, count) => count == night.seats().count(seat => {
      woke_at(night, reader) < woke_at(night, seat) < clue.hour
        and night.round.destination(seat) == cupboard
    })
    :missing(snack) => before.stolen == [snack] and before.cupboard_of(snack) is none
    :clear_trail(seat, cupboard) => had_stood_at(night, seat, cupboard, clue.hour)
    :smudged_trail(seat, a, b) => Int(a) < Int(b)
      and (had_stood_at(night, seat, a, clue.hour) or had_stood_at(night, seat, b, clue.hour))
  }
}

spec fn woke_at(night: Night, seat: Seat) -> Int { night.role_of(seat).hour() }

spec fn had_stood_at(night: Night, seat: Seat, cupboard: Cupboard, hour: Int) -> Bool {
  seat < night.round.player_count()
    and woke_at(night, seat) < hour
    and night.stood_at(seat) == cupboard
}
