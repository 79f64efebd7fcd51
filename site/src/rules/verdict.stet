// Counts the votes, and says who won.
import ./roles { Seat }
import ./round { Round }

pub fn voters_for(round: Round, suspect: Seat) -> List<Seat> {
  claim every voter, vote in round.votes { result.has(voter) == (vote == suspect) }

  var voters = List<Seat>()
  for voter, vote in round.votes {
    if vote == suspect { voters.push(voter) }
  }

  voters
}

pub fn votes_for(round: Round, suspect: Seat) -> Int {
  claim result == round.votes.count_of(some(suspect))

  round.votes.count(vote => vote == suspect)
}

// The player with more votes than anyone else. After a tie, nobody is accused.
pub fn accused(round: Round) -> Seat? {
  claim every seat in 0..round.player_count() {
    (result == seat) == every other in 0..round.player_count() {
      other == seat or votes_for(round, other) < votes_for(round, seat)
    }
  }

  for seat in 0..round.player_count() {
    if leads_alone(round, seat) { return seat }
  }

  none
}

fn leads_alone(round: Round, seat: Seat) -> Bool {
  for other in 0..round.player_count() {
    if other != seat and votes_for(round, other) >= votes_for(round, seat) { return false }
  }

  true
}

pub fn is_caught(round: Round) -> Bool { accused(round) == round.deal.raider() }

pub fn has_won(round: Round, seat: Seat) -> Bool {
  // Whatever the votes, the Raccoon can't win by being accused, or lose without it.
  claim if seat == round.deal.raider() { result == (accused(round) != seat) }

  round.deal.hands[seat].role.is_crook() != is_caught(round)
}
