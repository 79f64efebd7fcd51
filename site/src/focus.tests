// Where the keyboard's focus is on the public screens, since Enter may open someone's secret.
import test_tabs { BrowserTab, css, wait }
import ./playing { QuietSpeaker, heading, open_at, open_discussion, open_game }
import ./rules/narrator { Stage }
import ./voice { Speaker }

with test_tabs, Speaker = QuietSpeaker {}

fn asking_to_reread() -> BrowserTab {
  tab = open_discussion()
  tab.press_in("Show Ben’s clues again", "enter")
  tab
}

test "a reread can be called off from the keyboard" {
  tab = asking_to_reread()
  wait(1s)
  for _ in 0..4 {
    if not tab.is_focused("Never mind") { tab.press("tab") }
  }

  expect tab.is_focused("Never mind")
  wait(2s)
  expect tab.is_focused("Never mind")
  tab.press("enter")
  expect heading(tab) == "Who raided the pantry?"
}

test "if no key is pressed meanwhile, Enter opens the reread" {
  tab = asking_to_reread()
  wait(3s)
  tab.press("enter")
  expect heading(tab) == "You’re the Raccoon"
}

test "a focus that's moved to Sound on stays there" {
  tab = open_game([:raccoon, :owl, :mouse])
  tab.click("Begin the night")
  wait(1s)
  tab.focus("Sound on")
  wait(2s)
  expect heading(tab) == "Pass to Ada" and tab.is_focused("Sound on")
}

// A turn is opened paused, which makes it a public screen.
const public_stages: List<Stage> = [
  :opening, :handoff(:roles), :turn(:roles), :nightfall, :handoff(:clues), :morning, :discussion,
  :handoff(:reread), :handoff(:ballots), :ballots_in, :revealed,
]

test "on every public screen, the focus stays wherever and whenever it's moved" {
  set_time_limit(2m)
  tab = open_at(public_stages[each(0..public_stages.size)], holder: 1)
  wait(each(0s, 1999ms))
  for _ in 0..each(1..=4) { tab.press("tab") }
  (screen, focused) = (heading(tab), tab.texts(css(":focus")))
  if focused.is_empty() { return }
  for _ in 0..4 {
    wait(1s)
    expect (heading(tab), tab.texts(css(":focus"))) == (screen, focused)
  }
}

test "a move on one screen doesn't keep the focus from the next one's main button" {
  tab = open_at(:nightfall)
  tab.focus("Sound on")
  wait(12s)
  expect tab.is_focused("I’m Ada")
  tab.press_in("Come back to Ada later", "enter")
  wait(2s)
  expect tab.is_focused("I’m Ben")
}

test "nor does a dialog that led to it" {
  tab = open_at(:discussion)
  for button in ["Vote now", "Start the vote"] { tab.press_in(button, "enter") }
  wait(2s)
  expect tab.is_focused("I’m Ada")
}

test "a focus that's moved away and back again has still been moved" {
  tab = open_at(:nightfall)
  tab.focus("Sound on")
  wait(11s)
  for key in ["tab", "shift+tab"] { tab.press(key) }
  wait(2s)
  expect heading(tab) == "Pass to Ada" and tab.is_focused("Sound on")
}
