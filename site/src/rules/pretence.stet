// What a pretend night is, and what it costs the witnesses. This is the standard that alibi.stet is
// proved to meet.
import ./cards { role_at, set_out_for }
import ./clues { Clue, clues_for }
import ./night { Night }
import ./roles { Seat, dawn }
import ./truth { had_stood_at }

pub spec fn is_innocent(night: Night, seat: Int) -> Bool {
  0 <= seat < night.round.deal.hands.size and role_at(night, seat) is not :raccoon | :fox
}

// The Raccoon's player has the spare role, and the scapegoat is the Raccoon. Everyone else keeps
// their role and cupboard, and everyone finds the same player's footprints, with the same smudge.
pub spec fn is_recast(real: Night, pretend: Night, scapegoat: Int) -> Bool {
  pretend.round.deal.hands.size == real.round.deal.hands.size
    and every seat, hand in real.round.deal.hands {
      new_hand = pretend.round.deal.hands[seat]
      new_hand.tracks == hand.tracks
        and new_hand.smudge == hand.smudge
        and if seat == scapegoat {
          new_hand.role == :raccoon
        } else if hand.role == :raccoon {
          new_hand.role == real.round.deal.cover
        } else {
          new_hand.role == hand.role and set_out_for(pretend, seat) == set_out_for(real, seat)
        }
    }
}

// The clues that are lost by the witnesses among the first so many seats.
pub spec fn losses(real: Night, pretend: Night, scapegoat: Int, seats: Int) -> Int {
  range_list(0, seats).sum(seat => {
    if is_innocent(real, seat) and seat != scapegoat { losses_of(seat, real, pretend) } else { 0 }
  })
}

pub spec fn losses_of(witness: Seat, real: Night, pretend: Night) -> Int {
  if witness >= real.round.player_count() or witness >= pretend.round.player_count() { return 0 }
  clues_for(real, witness).count(clue => not is_kept(clue, clues_for(pretend, witness), pretend))
}

pub spec fn is_kept(clue: Clue, would_get: [Clue], pretend: Night) -> Bool {
  if clue.fact is :smudged_trail(tracked, a, b) {
    return had_stood_at(pretend, tracked, a, dawn) or had_stood_at(pretend, tracked, b, dawn)
  }

  would_get.has(clue)
}
