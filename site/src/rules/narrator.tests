import ./helpers { deal_of, game_of, next_cue, run_until }
import ./round { Round }

fn Narrator.wait(edit self, seconds: Int) {
  for _ in 0..seconds { @hear(:tick) }
}

// Takes the next turn, and returns who had it and how many seconds it lasted.
fn Narrator.take_turn(edit self) -> (Int, Int) {
  @wait(hold_seconds)
  seat = @holder() else panic("nobody has the device")
  @hear(:proceed)
  var seconds = 0
  while @stage is :turn(_) {
    @hear(:tick)
    seconds += 1
  }

  (seat, seconds)
}

fn Narrator.take_turns(edit self) -> List<(Int, Int)> {
  var turns = List<(Int, Int)>()
  while @stage is :handoff(_) { turns.push(@take_turn()) }
  turns
}

// The narrator of a game of three, as it first reaches this stage.
fn narrator_at(stage: Stage) -> Narrator {
  var game = game_of(Round(deal_of([:raccoon, :owl, :mouse])))
  run_until(edit game, stage)
  game.table.narrator
}

test "a game goes round three times, with equal turns" {
  var narrator = Narrator(3, :steady, 1)
  narrator.hear(:proceed)
  expect narrator.take_turns() == [(0, 25), (1, 25), (2, 25)]
  narrator.wait(9)
  expect narrator.stage == :nightfall
  narrator.wait(1)
  expect narrator.take_turns() == [(0, 25), (1, 25), (2, 25)]
  narrator.wait(hold_seconds)
  narrator.hear(:proceed)
  narrator.wait(59)
  expect narrator.stage == :discussion
  narrator.wait(1)
  expect narrator.take_turns() == [(0, 10), (1, 10), (2, 10)]
  narrator.wait(hold_seconds)
  narrator.hear(:proceed)
  expect narrator.stage == :revealed
}

test "with scripts, only the turns for clues are doubled, and their page turns halfway" {
  pace = Pace.all[each(0..Pace.all.size)]
  has_scripts = each(true, false)
  var narrator = Narrator(1, pace, 1, has_scripts: has_scripts), pages = List<Text>()
  while narrator.stage != :revealed {
    if narrator.stage == :discussion and pages.size == 2 { narrator.hear(:reread(0)) }
    var turn = ""
    while narrator.stage is :turn(_) {
      turn.add(if narrator.is_on_second_page() { "2" } else { "1" })
      narrator.hear(:tick)
    }

    if not turn.is_empty() { pages.push(turn) }
    narrator.hear(next_cue(narrator))
  }

  first = "1".repeat(pace.turn_seconds)
  clues = if has_scripts { first + "2".repeat(pace.turn_seconds) } else { first }
  expect pages == [first, clues, clues, "1".repeat(pace.ballot_seconds)]
}

test "a player who isn't there goes last" {
  var narrator = Narrator(3, :brisk, 1)
  narrator.hear(:proceed)
  narrator.hear(:come_back_later)
  expect narrator.take_turns() == [(1, 15), (2, 15), (0, 15)]
}

test "a tap just after a turn doesn't open the next one" {
  var narrator = Narrator(3, :brisk, 1)
  narrator.hear(:proceed)
  _ = narrator.take_turn()
  narrator.wait(1)
  narrator.hear(:proceed)
  expect narrator.stage == :handoff(:roles)
}

test "any player can have one more whole turn, ahead of the others" {
  (pass, seconds) = each((Pass.roles, 15), (Pass.ballots, 6))
  seat = each(0..3)
  var narrator = narrator_at(:handoff(pass))
  for _ in 0..=seat { _ = narrator.take_turn() }
  for _ in 0..2 {
    narrator.hear(:another_go)
    expect narrator.offered_to == seat
    narrator.wait(1)
  }

  narrator.hear(:another_go)
  expect narrator.stage == :handoff(pass)
  expect narrator.take_turn() == (seat, seconds)
  narrator.wait(2)
  narrator.hear(:another_go)
  expect narrator.offered_to is none
  expect narrator.take_turns() == [(1, seconds), (2, seconds)][seat..]
}

test "an offer outlasts putting off the next player, but not the next turn" {
  var narrator = narrator_at(:handoff(each(Pass.roles, Pass.ballots)))
  _ = narrator.take_turn()
  narrator.hear(:come_back_later)
  expect narrator.offered_to == 0
  narrator.wait(hold_seconds)
  narrator.hear(:proceed)
  expect narrator.offered_to is none
}

test "a turn for clues brings no offer" {
  var narrator = narrator_at(:handoff(:clues))
  _ = narrator.take_turn()
  expect narrator.offered_to is none
}

test "the discussion's clock stops for a pause and for a reread" {
  var narrator = narrator_at(:discussion)
  narrator.wait(10)
  narrator.hear(:pause)
  narrator.wait(30)
  narrator.hear(:reread(2))
  expect narrator.take_turns() == [(2, 15)]
  narrator.wait(hold_seconds)
  narrator.hear(:proceed)
  narrator.hear(:add_minute)
  narrator.wait(1)
  expect narrator.stage == :discussion and narrator.talk_seconds_left == 169
}

test "a game can be finished after any cues at all" (cues: List<Cue>) {
  var offering = narrator_at(:handoff(:roles))
  _ = offering.take_turn()
  var narrator = each(Narrator(3, :brisk, 1), offering, narrator_at(:discussion))
  for cue in cues { narrator.hear(cue) }
  narrator.hear(:resume)
  for _ in 0..200 {
    narrator.hear(:tick)
    narrator.hear(:proceed)
  }

  expect narrator.stage == :revealed
}
