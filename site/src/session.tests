import test_tabs { css, open_tab, wait }
import ./playing { QuietSpeaker, open_game, play_night, read_clues }
import ./voice { Speaker }

with test_tabs, Speaker = QuietSpeaker {}

test "a full storage doesn't let the night be played again once the clues have been read" {
  tab = open_game([:owl, :raccoon, :mouse])
  tab.set_storage_full(true)
  play_night(tab, ["Red", "Blue", "Green"])
  _ = read_clues(tab, 3)
  tab.reload()
  expect tab.is_visible("Who’s playing?")
}

test "whenever the storage fills up or empties, what's saved is the game as it stands, or nothing" {
  set_time_limit(2m)
  var rng = random.new(each(0..3)), is_full = false

  // The same game is played in a browser that always has room.
  tab = open_game([:owl, :raccoon, :mouse])
  roomy = open_tab("/", browser: "roomy")
  roomy.store(:tab, storage_key, tab.stored(:tab, storage_key))
  roomy.reload()
  while not roomy.is_visible("What really happened?") {
    if rng.chance(0.3) { is_full = not is_full }
    tab.set_storage_full(is_full)
    button = css(".announcement .primary:not([disabled])")
    if roomy.is_visible(button) {
      for each_tab in [tab, roomy] { each_tab.click(button) }
    } else {
      wait(5s)
    }

    saved = tab.stored(:tab, storage_key)
    expect saved == roomy.stored(:tab, storage_key) or (is_full and saved is none)
  }
}
