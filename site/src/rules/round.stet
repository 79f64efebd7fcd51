// A game's secrets: the deal, and what each player has chosen.
//
// A choice is filed under the player's seat, and does nothing until the night is played out. So a
// round has no record of who had the device first, and the outcome can't depend on that.
import json { Json }
import ./deal { Deal }
import ./pantry { Cupboard }
import ./roles { Seat }

pub type Choice = visit(Cupboard) | accuse(Seat)

pub type Round {
  pub readonly deal: Deal,
  pub readonly picks: List<Cupboard?>,
  pub readonly votes: List<Seat?>,
}
  claim @picks.size == @deal.hands.size and @votes.size == @deal.hands.size
  // A vote is always for another player.
  claim every voter, vote in @votes {
    if vote is some(suspect) { suspect < @votes.size and suspect != voter }
  }

pub Round is Json

pub fn Round.new(take deal: Deal) -> Round {
  claim result.deal == deal
  claim result.picks.all(pick => pick is none) and result.votes.all(vote => vote is none)

  seats = deal.hands.size
  Round { deal, picks: List.filled(seats, none), votes: List.filled(seats, none) }
}

pub fn Round.player_count(self) -> Size { @deal.hands.size }

// A later choice replaces the same player's earlier one. A choice that can't be made is ignored.
pub fn Round.choose(edit self, seat: Seat, choice: Choice) {
  if seat >= @player_count() { return }
  match choice {
    :visit(cupboard) => @picks[seat] = cupboard
    :accuse(suspect) => if suspect < @player_count() and suspect != seat { @votes[seat] = suspect }
  }
}

// The cupboard that this player sets out for, whether or not they picked one in time.
pub fn Round.destination(self, seat: Seat) -> Cupboard {
  claim if @picks[seat] is some(pick) {
    result == pick
  } else {
    result == @deal.hands[seat].wanders_to
  }

  @picks[seat] else @deal.hands[seat].wanders_to
}

// The same choices, with the roles of a pretend night.
pub fn Round.framing(self, scapegoat: Seat) -> Round {
  Round { ..self, deal: @deal.framing(scapegoat) }
}
