import test_tabs { css, open_tab }
import ./playing { heading, open_game }

with test_tabs

test "the rules can be read before a game" {
  tab = open_tab("/")
  tab.click("How to play")
  expect tab.texts(css("dialog strong")) == ["Sneak", "Read your clues", "Talk", "Vote"]
  tab.click("Got it")
  expect tab.count(css("dialog")) == 0
}

test "a game is only abandoned once someone is sure" {
  tab = open_game([:owl, :raccoon, :mouse])
  tab.click("Begin the night")
  tab.click("End game")
  tab.click("Keep playing")
  expect heading(tab) == "Pass to Ada"
  tab.click("End game")
  tab.click("End it")
  tab.reload()
  expect tab.is_visible("Who’s playing?")
}
