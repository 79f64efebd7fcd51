import test_tabs { BrowserTab, css, open_tab, wait }
import ./playing {
  QuietSpeaker, heading, open_at, open_game, open_turn, play_night, read_clues, reload_with,
}
import ./rules/narrator { Stage }
import ./voice { Speaker }

with test_tabs, Speaker = QuietSpeaker {}

test "a full storage doesn't let the night be played again once the clues have been read" {
  tab = open_game([:owl, :raccoon, :mouse])
  tab.set_storage_full(true)
  play_night(tab, ["Red", "Blue", "Green"])
  _ = read_clues(tab, 3)
  tab.reload()
  expect tab.is_visible("Who’s playing?")
}

test "whenever the storage fills up or empties, what's saved is the game as it stands, or nothing" {
  set_time_limit(2m)
  var rng = random.new(each(0..3)), is_full = false

  // The same game is played in a browser that always has room.
  tab = open_game([:owl, :raccoon, :mouse])
  roomy = open_tab("/", browser: "roomy")
  reload_with(roomy, tab.stored(:tab, "game"))
  while not roomy.is_visible("What really happened?") {
    if rng.chance(0.3) { is_full = not is_full }
    tab.set_storage_full(is_full)
    button = css(".announcement .primary:not([disabled])")
    if roomy.is_visible(button) {
      for each_tab in [tab, roomy] { each_tab.click(button) }
    } else {
      wait(5s)
    }

    saved = tab.stored(:tab, "game")
    expect saved == roomy.stored(:tab, "game") or (is_full and saved is none)
  }
}

const stages: List<Stage> = [
  :opening, :handoff(:roles), :turn(:roles), :nightfall, :turn(:clues), :discussion,
  :turn(:ballots), :ballots_in, :revealed,
]

// A browser might run an earlier visit's timer, or send it a tap, before telling it that it's back.
test "a visit that missed a later one's save never writes over it, whatever happens first" {
  set_time_limit(2m)
  is_ended = each(false, true)
  latest = if is_ended { none } else { open_game([:owl, :mouse, :raccoon]).stored(:tab, "game") }
  tab = open_at(stages[each(0..stages.size)], holder: 1)
  tab.store(:tab, "game", latest, is_heard: false)
  match each("wait", "press", "end", "hide") {
    "wait" => wait(3s)
    "press" => if tab.is_visible(css(".primary:enabled")) { tab.click(css(".primary:enabled")) }
    "end" => for button in ["End game", "End it"] { tab.click(button) }
    else => tab.hide()
  }

  expect tab.stored(:tab, "game") == latest and tab.stored(:tab, "scores") is none
}

test "a game that can't be saved still carries on after leaving and coming straight back" {
  tab = open_game([:owl, :raccoon, :mouse])
  tab.set_storage_full(true)
  tab.click("Begin the night")
  open_turn(tab, "Ada")
  tab.hide()
  tab.show()
  expect heading(tab) == "Ada’s turn is paused" and tab.stored(:tab, "game") is none
}
