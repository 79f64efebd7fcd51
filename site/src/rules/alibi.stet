// The Raccoon's alibi. It's taken from a pretend night, in which an innocent player is the Raccoon.
import ./clues { Clue, clues_for }
import ./night { Night }
import ./pantry { Cupboard }
import ./roles { Role, Seat }

// `lines` are the clues of the pretend night, so they needn't be true.
pub data Alibi { teller: Seat, role: Role, lines: List<Clue>, scapegoat: Seat }

// How a pretend night differs from the real one. The Raccoon's player goes to `visit` in the spare
// role, and the scapegoat sets out to raid `raid`.
pub data Plot { scapegoat: Seat, visit: Cupboard, raid: Cupboard }

pub fn alibi_for(night: Night) -> Alibi {
  deal = night.round.deal
  best = best_plots(night)
  plot = best[Int(deal.alibi_luck) % best.size]
  Alibi {
    teller: deal.raider(),
    role: deal.cover,
    lines: clues_for(pretend_night(night, plot), deal.raider()),
    scapegoat: plot.scapegoat,
  }
}

// Of the plots in which the same snack is stolen, all those that lose the fewest clues.
fn best_plots(night: Night) -> List<Plot> {
  rated = all_plots(night).filter_map(plot => (plot, try clues_lost(night, plot)))
  fewest = rated.map(it => it.1).min() else panic("the snack can always be stolen by someone else")
  rated.filter(it => it.1 == fewest).map(it => it.0)
}

fn all_plots(night: Night) -> List<Plot> {
  innocents(night).flat_map(scapegoat => Cupboard.all.flat_map(visit => {
    Cupboard.all.map(raid => Plot { scapegoat, visit, raid })
  }))
}

fn innocents(night: Night) -> List<Seat> {
  night.seats().filter(seat => not night.role_of(seat).is_crook())
}

fn pretend_night(night: Night, plot: Plot) -> Night {
  var round = night.round.framing(plot.scapegoat)
  round.choose(night.round.deal.raider(), :visit(plot.visit))
  round.choose(plot.scapegoat, :visit(plot.raid))
  Night(round)
}

// How many of the witnesses' real clues a plot loses, or none if it has the wrong snack stolen.
fn clues_lost(night: Night, plot: Plot) -> Int? {
  pretend = pretend_night(night, plot)
  if pretend.loot() != night.loot() { return none }
  witnesses = innocents(night).filter(seat => seat != plot.scapegoat)
  witnesses.sum(witness => lost_by(witness, night, pretend))
}

fn lost_by(witness: Seat, night: Night, pretend: Night) -> Int {
  would_get = clues_for(pretend, witness)
  clues_for(night, witness).count(clue => match clue.fact {
    :smudged_trail(tracked, a, b) => not [a, b].has(pretend.stood_at(tracked))
    else => not would_get.has(clue)
  })
}
