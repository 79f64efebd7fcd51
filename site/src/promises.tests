// The order of passing never changes the outcome, and no way of pressing buttons breaks a game.
// onlookers.tests has the promise that the table is told nothing.
import test_tabs { css, wait }
import ./playing {
  QuietSpeaker, call_up, open_game, play_night, read_clues, skip_to_ending, sneak, vote,
}
import ./rules/helpers { everyone }
import ./voice { Speaker }

with test_tabs, Speaker = QuietSpeaker {}

// Every player picks the same cupboard whatever the order, and the result is all that they're told.
fn outcome_in_order(order: [Int]) -> (List<List<Text>>, Text) {
  picks = ["Yellow", "Red", "Red", "Yellow"]
  tab = open_game([:bear, :raccoon, :squirrel, :tortoise])
  tab.click("Begin the night")
  for seat in order {
    call_up(tab, everyone[seat])
    sneak(tab, everyone[seat], picks[seat])
  }

  wait(10s)
  clues = read_clues(tab, 4)
  tab.click("Start talking")
  vote(tab, ["Ben", "Ada", "Ben", "Cy"])
  skip_to_ending(tab)
  (clues, tab.screen())
}

test "the order of passing changes neither the clues nor the ending" {
  set_time_limit(2m)
  expected = outcome_in_order([0, 1, 2, 3])
  expect expected.1.contains("Ben was caught with the 🍓 strawberry!")
  expect outcome_in_order([3, 2, 1, 0]) == expected
  expect outcome_in_order([1, 3, 0, 2]) == expected
}

test "random taps, waits and reloads never break a game" {
  set_time_limit(2m)
  tab = open_game([:owl, :raccoon, :mouse])
  play_night(tab, ["Red", "Red", "Blue"])
  for _ in 0..12 {
    tab.run_random_steps(4)
    wait(20s)
  }

  expect tab.count(css("h1")) == 1
}
