// The proof that the order of passing the device never changes the outcome. The night, the clues
// and the verdict are all worked out from a Round, so it's enough that the Round is the same.
import ./roles { Seat }
import ./round { Choice, Round }

pub data Move { seat: Seat, choice: Choice }

// Two games in which each player makes the same choices end with the same round, however the
// players' turns are ordered.
pub proof fn order_changes_nothing(start: Round, one_way: [Move], another: [Move]) {
  require every seat in 0..start.player_count() {
    moves_by(one_way, seat) == moves_by(another, seat)
  }

  claim with_moves(start, one_way) == with_moves(start, another)

  prove every seat in 0..start.player_count() {
    is_same_for(seat, with_moves(start, one_way), with_moves(start, another))
  } by {
    only_own_moves_count(start, one_way, seat)
    only_own_moves_count(start, another, seat)
  }
}

spec fn with_moves(start: Round, moves: [Move]) -> Round {
  claim result.deal == start.deal

  last = moves.last() else return start
  with_move(with_moves(start, moves[..moves.size - 1]), last)
}

pub fn with_move(take round: Round, move: Move) -> Round {
  round.choose(move.seat, move.choice)
  round
}

spec fn moves_by(moves: [Move], seat: Int) -> [Move] { moves.filter(move => move.seat == seat) }

spec fn is_same_for(seat: Int, a: Round, b: Round) -> Bool {
  a.picks[seat] == b.picks[seat] and a.votes[seat] == b.votes[seat]
}

proof fn only_own_moves_count(start: Round, moves: [Move], seat: Int) {
  require 0 <= seat < start.player_count()
  claim is_same_for(seat, with_moves(start, moves), with_moves(start, moves_by(moves, seat)))

  if moves.size > 0 { only_own_moves_count(start, moves[..moves.size - 1], seat) }
}
