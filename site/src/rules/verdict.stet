// Counts the votes, and says who won.
import ./roles { Seat }
import ./round { Round }

pub fn voters_for(round: Round, suspect: Seat) -> List<Seat> {
  claim every voter, vote in round.votes { result.has(voter) == (vote == suspect) }
  claim result.size == round.votes.count_of(some(suspect))

  var voters = List<Seat>()
  for voter, vote in round.votes {
    if vote == suspect { voters.push(voter) }
  }

  voters
}

pub fn votes_for(round: Round, suspect: Seat) -> Int {
  claim result == round.votes.count_of(some(suspect))

  round.votes.count(vote => vote == suspect)
}

// The player with more votes than anyone else. After a tie, nobody is accused.
pub fn accused(round: Round) -> Seat? {
  claim if result is some(seat) { seat < round.player_count() }
  claim every seat in 0..round.player_count() {
    (result == seat) == every other in 0..round.player_count() {
      other == seat or votes_for(round, other) < votes_for(round, seat)
    }
  }

  for seat in 0..round.player_count() {
    if leads_alone(round, seat) { return seat }
  }

  none
}

fn leads_alone(round: Round, seat: Seat) -> Bool {
  for other in 0..round.player_count() {
    if other != seat and votes_for(round, other) >= votes_for(round, seat) { return false }
  }

  true
}

// Whether the Raccoon has more votes than each other player, going by the ballots alone.
spec fn has_raccoon_most_votes(round: Round) -> Bool {
  raccoon = round.deal.raider()
  every other in 0..round.votes.size {
    other == raccoon or round.votes.count_of(some(other)) < round.votes.count_of(some(raccoon))
  }
}

pub fn is_caught(round: Round) -> Bool {
  claim result == has_raccoon_most_votes(round)

  accused(round) == round.deal.raider()
}

pub fn has_won(round: Round, seat: Seat) -> Bool {
  // Whatever the votes, the Raccoon can't win by being accused, or lose without it.
  claim if seat == round.deal.raider() { result == (accused(round) != seat) }

  // The Fox wins with the Raccoon, even if it takes the blame, and everyone else wins without them.
  claim match round.deal.hands[seat].role {
    :raccoon | :fox => result == not has_raccoon_most_votes(round)
    else => result == has_raccoon_most_votes(round)
  }

  round.deal.hands[seat].role.is_crook() != is_caught(round)
}
