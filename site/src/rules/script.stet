// What a player is told to say, on the second page of their clues.
import ./alibi { Alibi, alibi_for }
import ./clues { Clue, clues_for }
import ./night { Night }
import ./roles { Role, Seat }

pub type Script = truth(role: Role, clues: List<Clue>) | fib(Alibi) | fib_to_back_up(Alibi)

pub fn script_for(night: Night, seat: Seat) -> Script {
  // Every role waits for the search, or a slow phone would turn the crooks' pages a moment later.
  alibi = alibi_for(night)
  match night.role_of(seat) {
    :raccoon => :fib(alibi)
    :fox => :fib_to_back_up(alibi)
    role => :truth(role, clues_for(night, seat))
  }
}
