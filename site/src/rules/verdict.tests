import ./helpers { deal_of }

// The Raccoon is in seat 1, and the Fox is in seat 4.
fn voted(votes: [Seat?]) -> Round {
  var round = Round(deal_of([:owl, :raccoon, :mouse, :bear, :fox]))
  for voter, vote in votes {
    if vote is some(suspect) { round.choose(voter, :accuse(suspect)) }
  }

  round
}

fn winners(round: Round) -> List<Int> { [0, 1, 2, 3, 4].filter(seat => has_won(round, seat)) }

test "the household wins if the Raccoon has the most votes, even without a majority" {
  round = voted([1, 0, 1, 4, 3])
  expect voters_for(round, 1) == [0, 2]
  expect winners(round) == [0, 2, 3]
}

test "the crooks win after a tie" {
  round = voted([1, 0, 1, none, 0])
  expect accused(round) is none
  expect winners(round) == [1, 4]
}

test "the crooks win if the Fox takes the blame" {
  round = voted([4, 4, 4, 1, 1])
  expect accused(round) == 4
  expect winners(round) == [1, 4]
}

test "nobody is accused if nobody votes" { expect accused(voted([])) is none }
