// The proofs that extra goes can't be used to cheat, whatever is pressed and whenever.
import ./game { Event, Game }
import ./narrator { Cue, Narrator, Pass, chapter }
import ./replay { played, with_cue }
import ./roles { Seat }

// In a whole game, nobody has more than two turns to pick, two to vote, or one in the pass for
// clues.
pub proof fn nobody_has_a_third_go(game: Game, events: [Event], seat: Seat, pass: Pass) {
  require game.table.narrator.stage == :opening and pass != :reread
  claim turns_opened(game, events, seat, pass) <= if pass == :clues { 1 } else { 2 }

  each_turn_is_spent(game, events, seat, pass)
}

// Once anyone has been shown a clue, nobody is called to pick again, and no pick changes.
pub proof fn no_pick_follows_a_clue(game: Game, events: [Event]) {
  require game.secret() is some(:notebook(..) | :script(_))

  spec later = played(game, events)
  claim chapter(later.table.narrator.stage) > chapter(:turn(:roles))
  claim later.hidden_round().picks == game.hidden_round().picks

  if events.size > 0 { no_pick_follows_a_clue(game, events[..events.size - 1]) }
}

spec fn turns_opened(game: Game, events: [Event], seat: Seat, pass: Pass) -> Int {
  if events.is_empty() { return 0 }
  earlier = events[..events.size - 1]
  (before, after) = (played(game, earlier).table.narrator, played(game, events).table.narrator)
  turns_opened(game, earlier, seat, pass)
    + if opens_turn(before, after, seat, pass) { 1 } else { 0 }
}

spec fn opens_turn(before: Narrator, after: Narrator, seat: Seat, pass: Pass) -> Bool {
  after.stage == :turn(pass) and before.stage != after.stage and after.waiting[0] == seat
}

// The most turns of this pass that could still be opened for this player.
spec fn turns_left(now: Narrator, seat: Seat, pass: Pass) -> Int {
  extra = if pass == :clues { 0 } else { 1 }
  if chapter(now.stage) < chapter(:turn(pass)) { return 1 + extra }
  if chapter(now.stage) > chapter(:turn(pass)) { return 0 }
  line = if now.stage is :turn(_) { now.waiting[1..] } else { now.waiting[..] }
  line.count(it => it == seat) + if now.had_extra_go.has(seat) { 0 } else { extra }
}

proof fn each_turn_is_spent(game: Game, events: [Event], seat: Seat, pass: Pass) {
  require pass != :reread
  claim turns_opened(game, events, seat, pass)
      + turns_left(played(game, events).table.narrator, seat, pass)
    <= turns_left(game.table.narrator, seat, pass)

  last = events.last() else return
  earlier = events[..events.size - 1]
  each_turn_is_spent(game, earlier, seat, pass)
  (before, after) = (played(game, earlier), played(game, events))
  if last is :cue(cue) {
    no_cue_adds_a_turn(before.table.narrator, cue, after.table.narrator, seat, pass)
  }
}

proof fn no_cue_adds_a_turn(before: Narrator, cue: Cue, after: Narrator, seat: Seat, pass: Pass) {
  require pass != :reread and with_cue(before, cue) == after
  claim turns_left(after, seat, pass) + (if opens_turn(before, after, seat, pass) { 1 } else { 0 })
    <= turns_left(before, seat, pass)

  prove turns_left(after, seat, pass) + (if opens_turn(before, after, seat, pass) { 1 } else { 0 })
      <= turns_left(before, seat, pass) by {
    cases cue
  }
}
