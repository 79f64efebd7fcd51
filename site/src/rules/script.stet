// What a player is told to say, on the second page of their clues.
import ./alibi { Alibi, alibi_for }
import ./clues { Clue, clues_for }
import ./night { Night }
import ./roles { Role, Seat }
import ./truth { is_true }

pub type Script = truth(role: Role, clues: List<Clue>) | fib(Alibi) | fib_to_back_up(Alibi)

pub fn script_for(night: Night, seat: Seat) -> Script {
  require seat < night.round.player_count()

  // Only the Raccoon and the Fox get the alibi, and it's the same one.
  claim result == match night.round.deal.hands[seat].role {
    :raccoon => Script.fib(alibi_for(night))
    :fox => Script.fib_to_back_up(alibi_for(night))
    role => Script.truth(role, clues_for(night, seat))
  }

  // Nothing is marked as true unless it is.
  claim if result is :truth(_, clues) {
    every clue in clues { is_true(night, seat, clue) }
  }

  // Every role waits for the search, or a slow phone would turn the crooks' pages a moment later.
  alibi = alibi_for(night)
  match night.role_of(seat) {
    :raccoon => :fib(alibi)
    :fox => :fib_to_back_up(alibi)
    role => :truth(role, clues_for(night, seat))
  }
}
