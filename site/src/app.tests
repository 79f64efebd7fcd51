import test_tabs { css, open_tab }
import ./playing {
  heading, host_game, open_game, open_turn, play_night, read_clues, skip_discussion, vote,
}
import ./rules/helpers { everyone }

with test_tabs

test "the rules can be read before a game" {
  tab = open_tab("/")
  tab.click("How to play")
  expect tab.texts(css("dialog strong")) == ["Sneak", "Read your clues", "Talk", "Vote"]
  expect tab.texts(css("dialog h3")) == ["Tell us what to say"]
  expect tab.has_text(css("dialog"), "it can’t always fit every witness")
  expect tab.has_text(css("dialog"), "one extra go at your pick, and one at your vote")
  expect tab.has_text(css("dialog"), "another go, whether or not you tapped")
  expect tab.has_text(css("dialog"), "keeps that unless you change it")
  tab.click("Got it")
  expect tab.count(css("dialog")) == 0
}

test "a game is only abandoned once someone is sure" {
  tab = open_game([:owl, :raccoon, :mouse])
  tab.click("Begin the night")
  tab.click("End game")
  tab.click("Keep playing")
  expect heading(tab) == "Pass to Ada"
  tab.click("End game")
  tab.click("End it")
  tab.reload()
  expect tab.is_visible("Who’s playing?")
}

test "the roles are shuffled afresh for each game" {
  tab = open_tab("/")
  host_game(tab, everyone[..3])
  var first_roles = Set<Text>(), deals = Set<Text>()
  for _ in 0..6 {
    deals.add(tab.stored(:tab, "game") else panic("the game wasn't saved"))
    tab.click("Begin the night")
    open_turn(tab, "Ada")
    first_roles.add(heading(tab))
    for button in ["Pause", "End game", "End it", "Deal the roles"] { tab.click(button) }
  }

  expect first_roles.size > 1
  expect deals.size == 6
}

data FakeBacklight {}

FakeBacklight is Backlight {
  fn keep_on(self, _is_wanted: Bool) {}
}

fn times_asked() -> Int { Backlight.keep_on.calls.count(call => call.args.is_wanted) }

fn is_kept_on() -> Bool { Backlight.keep_on.calls.last()?.args.is_wanted == true }

test "the screen is kept awake from the deal until the game is ended"
    with Backlight = FakeBacklight {} {
  tab = open_tab("/")
  tab.hide()
  tab.show()
  expect times_asked() == 0
  host_game(tab, everyone[..3])
  expect times_asked() == 1 and is_kept_on()

  // The browser drops the lock when the page is left.
  tab.hide()
  tab.show()
  expect times_asked() == 2 and is_kept_on()

  for button in ["End game", "Keep playing", "End game"] { tab.click(button) }
  expect is_kept_on()
  tab.click("End it")
  expect times_asked() == 2 and not is_kept_on()
}

test "README.md's first game plays as it says" {
  tab = open_tab("/")
  host_game(tab, everyone[..3], clocks: ["15 sec"])
  play_night(tab, ["Purple", "Green", "Red"])
  _ = read_clues(tab, 3)
  skip_discussion(tab)
  vote(tab, ["Ben", "Ada", "Ada"])
  expect heading(tab) == "The house accuses Ada"
  for button in ["What really happened?", "And then?", "And then?", "So who won?"] {
    tab.click(button)
  }

  expect tab.is_visible("Ben and Cy win.") == tab.is_visible("Ada, the Raccoon")
}
