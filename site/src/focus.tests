// Where the keyboard's focus is on the public screens, since Enter may open someone's secret.
import test_tabs { BrowserTab, css, wait }
import ./playing { QuietSpeaker, heading, open_discussion, open_game }
import ./voice { Speaker }

with test_tabs, Speaker = QuietSpeaker {}

fn asking_to_reread() -> BrowserTab {
  tab = open_discussion()
  tab.press_in("Show Ben’s clues again", "enter")
  tab
}

test "a reread can be called off from the keyboard" {
  tab = asking_to_reread()
  wait(1s)
  for _ in 0..4 {
    if not tab.is_focused("Never mind") { tab.press("tab") }
  }

  expect tab.is_focused("Never mind")
  wait(2s)
  expect tab.is_focused("Never mind")
  tab.press("enter")
  expect heading(tab) == "Who raided the pantry?"
}

test "if no key is pressed meanwhile, Enter opens the reread" {
  tab = asking_to_reread()
  wait(3s)
  tab.press("enter")
  expect heading(tab) == "You’re the Raccoon"
}

test "a focus that's moved to Sound on stays there" {
  tab = open_game([:raccoon, :owl, :mouse])
  tab.click("Begin the night")
  wait(1s)
  tab.focus("Sound on")
  wait(2s)
  expect heading(tab) == "Pass to Ada" and tab.is_focused("Sound on")
}
