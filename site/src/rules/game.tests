import json
import ./helpers { deal_of, game_of, run_until }
import ./narrator { Stage }
import ./pantry { Snack }

fn new_game() -> Game { game_of(Round(deal_of([:owl, :raccoon, :mouse]))) }

test "a pick is filed under the player who has the device" {
  var game = new_game()
  run_until(edit game, :turn(:roles), holder: 1)
  game.apply(:choice(:visit(:green)))
  expect game.secret() == Secret.briefing(:raccoon, :nobody_is(:rooster), :green)
  run_until(edit game, :turn(:roles), holder: 2)
  expect game.secret() == Secret.briefing(:mouse, none, none)
  run_until(edit game, :ballots_in)
  expect game.revealed() is none
  run_until(edit game, :revealed)
  expect game.revealed()?.loot() == Snack.pear
}

test "a choice at the wrong time does nothing" {
  var game = new_game()
  (stage, choice) = each(
    (Stage.handoff(:roles), Choice.visit(:red)),
    (Stage.turn(:roles), Choice.accuse(0)),
    (Stage.turn(:clues), Choice.visit(:red)),
    (Stage.turn(:ballots), Choice.visit(:red)),
  )
  run_until(edit game, stage, holder: 1)
  game.apply(:choice(choice))
  expect game.round == new_game().round
}

test "a pause covers the secret" {
  var game = new_game()
  run_until(edit game, :turn(:ballots), holder: 0)
  game.apply(:choice(:accuse(2)))
  game.apply(:cue(:pause))
  game.apply(:choice(:accuse(1)))
  expect game.secret() is none
  game.apply(:cue(:resume))
  expect game.secret() == Secret.ballot(2)
}

test "another go is offered whether or not a choice was made" {
  (has_picked, has_voted) = (each(true, false), each(true, false))
  var game = new_game()
  run_until(edit game, :turn(:roles), holder: 1)
  if has_picked { game.apply(:choice(:visit(:green))) }
  run_until(edit game, :handoff(:roles), holder: 2)
  expect game.table.narrator.offered_to == 1
  run_until(edit game, :turn(:ballots), holder: 1)
  if has_voted { game.apply(:choice(:accuse(0))) }
  run_until(edit game, :handoff(:ballots), holder: 2)
  expect game.table.narrator.offered_to == 1
}

test "a saved offer that couldn't have been made isn't read back" {
  var game = new_game()
  run_until(edit game, :handoff(:roles), holder: 1)
  saved = json.encode(game)
  expect json.try_decode<Game>(saved) == game

  (sound, broken) = each(
    (`"offered_to":0`, `"offered_to":3`),
    (`"had_extra_go":[]`, `"had_extra_go":[0]`),
    (`"handoff":"roles"`, `"handoff":"clues"`),
  )
  expect saved.contains(sound)
  expect json.try_decode<Game>(saved.replace(sound, broken)) is none
}

// The proofs take every Game to keep its types' claims, so reading one back has to check them.
test "a saved game that breaks a rule isn't read back" {
  var game = new_game()
  run_until(edit game, :turn(:ballots), holder: 0)
  game.apply(:choice(:accuse(2)))
  saved = json.encode(game)
  expect json.try_decode<Game>(saved) == game

  (sound, broken) = each(
    (`"role":"mouse"`, `"role":"raccoon"`),
    (`"role":"raccoon"`, `"role":"bear"`),
    (`"cover":"rooster"`, `"cover":"owl"`),
    (`"tracks":1`, `"tracks":3`),
    (`"alibi_luck":0`, `"alibi_luck":-1`),
    (`"smudge":2`, `"smudge":6`),
    (`"votes":[2`, `"votes":[0`),
    (`"picks":[null,`, `"picks":[`),
    (`"waiting":[0`, `"waiting":[3`),
    (`"Ada",`, ""),
  )
  expect saved.contains(sound)
  expect json.try_decode<Game>(saved.replace(sound, broken)) is none
}
