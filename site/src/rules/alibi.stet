// The Raccoon's alibi. It's taken from a pretend night, in which an innocent player is the Raccoon.
import ./cards { midnight, role_at, set_out_for }
import ./clues { Clue, clues_for }
import ./night { Night, locked_at_midnight, only_the_evening_shapes_midnight }
import ./pantry { Cupboard, Pantry, clockwise_from }
import ./pretence { is_innocent, is_kept, is_recast, losses, losses_of }
import ./roles { Role, Seat }

// `lines` are the clues of the pretend night, so they needn't be true.
pub data Alibi { teller: Seat, role: Role, lines: List<Clue>, scapegoat: Seat }

// How a pretend night differs from the real one. The Raccoon's player goes to `visit` in the spare
// role, and the scapegoat sets out to raid `raid`.
data Plot { scapegoat: Seat, visit: Cupboard, raid: Cupboard }

pub fn alibi_for(night: Night) -> Alibi {
  claim never panics
  claim result.teller == night.round.deal.raider() and result.role == night.round.deal.cover

  // It's the whole story of a night that could have happened, and none loses fewer clues.
  claim any plot: Plot {
    is_best(night, plot)
      and result.scapegoat == plot.scapegoat
      and result.lines == clues_for(pretend_night(night, plot), result.teller)
  }

  // It never blames a crook, confesses to the theft, or takes a role that someone could dispute.
  claim is_innocent(night, result.scapegoat)
  claim result.lines.all(line => line.fact is not :stole(..))
  claim night.round.deal.hands.all(hand => hand.role != result.role)

  deal = night.round.deal
  best = best_plots(night)
  plot = best[Int(deal.alibi_luck) % best.size]
  Alibi {
    teller: deal.raider(),
    role: deal.cover,
    lines: clues_for(pretend_night(night, plot), deal.raider()),
    scapegoat: plot.scapegoat,
  }
}

spec fn could_have_happened(night: Night, plot: Plot) -> Bool {
  is_innocent(night, plot.scapegoat) and pretend_night(night, plot).loot() == night.loot()
}

spec fn cost(night: Night, plot: Plot) -> Int {
  losses(night, pretend_night(night, plot), plot.scapegoat, night.round.player_count())
}

spec fn is_best(night: Night, plot: Plot) -> Bool {
  could_have_happened(night, plot) and every rival: Plot {
    if could_have_happened(night, rival) { cost(night, plot) <= cost(night, rival) }
  }
}

// Of the plots in which the same snack is stolen, all those that lose the fewest clues.
fn best_plots(night: Night) -> List<Plot> {
  claim never panics
  claim result.size > 0 and every plot in result { is_best(night, plot) }

  var best = List<Plot>(), fewest = Int.max_value()
  plots = all_plots(night)
  for at, plot in plots {
    invariant every it in best { could_have_happened(night, it) and cost(night, it) == fewest }
    invariant every it in plots[..at] {
      if could_have_happened(night, it) { best.size > 0 and fewest <= cost(night, it) }
    }

    invariant best.size > 0 or fewest == Int.max_value()

    lost = clues_lost(night, plot) else continue
    if lost < fewest { best.clear() }
    fewest = min(fewest, lost)
    if lost == fewest { best.push(plot) }
  }

  proof someone_else_could_have_stolen_it(night)
  best
}

fn all_plots(night: Night) -> List<Plot> {
  claim every plot: Plot { result.has(plot) == is_innocent(night, plot.scapegoat) }

  innocents(night).flat_map(plots_against)
}

fn plots_against(scapegoat: Seat) -> List<Plot> {
  claim every plot: Plot { result.has(plot) == (plot.scapegoat == scapegoat) }

  Cupboard.all.flat_map(visit => Cupboard.all.map(raid => Plot { scapegoat, visit, raid }))
}

fn innocents(night: Night) -> List<Seat> {
  claim every seat: Seat { result.has(seat) == is_innocent(night, seat) }
  claim result.size <= 8

  night.seats().filter(seat => not night.role_of(seat).is_crook())
}

fn pretend_night(night: Night, plot: Plot) -> Night {
  proved require is_innocent(night, plot.scapegoat)
  claim is_recast(night, result, plot.scapegoat)
  claim set_out_for(result, night.round.deal.raider()) == plot.visit
  claim set_out_for(result, plot.scapegoat) == plot.raid

  var round = night.round.framing(plot.scapegoat)
  round.choose(night.round.deal.raider(), :visit(plot.visit))
  round.choose(plot.scapegoat, :visit(plot.raid))
  Night(round)
}

// How many of the witnesses' real clues a plot loses, or none if it has the wrong snack stolen.
fn clues_lost(night: Night, plot: Plot) -> Int? {
  proved require is_innocent(night, plot.scapegoat)
  claim never panics
  claim (result is not none) == could_have_happened(night, plot)
  claim if result is some(lost) { lost == cost(night, plot) }

  pretend = pretend_night(night, plot)
  if pretend.loot() != night.loot() { return none }
  var lost = 0
  for seat in 0..night.round.player_count() {
    invariant lost == losses(night, pretend, plot.scapegoat, seat) and 0 <= lost <= 7 * seat

    is_witness = seat != plot.scapegoat and not night.role_of(seat).is_crook()
    if is_witness { lost += lost_by(seat, night, pretend) }
  }

  lost
}

fn lost_by(witness: Seat, night: Night, pretend: Night) -> Int {
  proved require witness < night.round.player_count() == pretend.round.player_count()
  claim never panics
  claim result == losses_of(witness, night, pretend) and 0 <= result <= 7

  would_get = clues_for(pretend, witness)
  clues_for(night, witness).count(clue => is_lost(clue, would_get, pretend))
}

fn is_lost(clue: Clue, would_get: [Clue], pretend: Night) -> Bool {
  claim result == not is_kept(clue, would_get, pretend)

  match clue.fact {
    :smudged_trail(tracked, a, b) => not [a, b].has(pretend.stood_at(tracked))
    else => not would_get.has(clue)
  }
}

// There's always an alibi. Any innocent player will do as the scapegoat, so long as the Raccoon's
// player keeps away from where the missing snack started, and so can't lock it up.
proof fn someone_else_could_have_stolen_it(night: Night) {
  claim any plot: Plot { could_have_happened(night, plot) }

  scapegoat: Seat = if is_innocent(night, 0) { 0 } else if is_innocent(night, 1) { 1 } else { 2 }
  prove is_innocent(night, scapegoat)
  home = Cupboard.all[Int(night.loot())]
  visit = clockwise_from(home)
  locked_at_midnight(night, home)
  theft = night.stood_at(night.round.deal.raider())
  prove night.pantry_at(midnight).snack_in(theft) == night.loot()
  prove not night.pantry_at(midnight).is_locked(theft)
  prove night.visit_by(:tortoise) != home

  // Where the scapegoat goes makes no difference to where the snack is by midnight.
  trial = pretend_night(night, Plot { scapegoat, visit, raid: home })
  raid = trial.pantry_at(midnight).cupboard_of(night.loot()) else home
  prove trial.pantry_at(midnight).snack_in(raid) == night.loot()
  plot = Plot { scapegoat, visit, raid }
  pretend = pretend_night(night, plot)
  only_the_evening_shapes_midnight(trial, pretend)
  locked_at_midnight(pretend, raid)
  prove pretend.visit_by(:tortoise) != home
  prove not pretend.pantry_at(midnight).is_locked(raid)
  prove pretend.stood_at(scapegoat) == raid
  prove could_have_happened(night, plot)
}
