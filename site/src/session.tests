import test_tabs
import ./playing { QuietSpeaker, open_game, play_night, read_clues }
import ./voice { Speaker }

with test_tabs, Speaker = QuietSpeaker {}

test "a full storage doesn't let the night be played again once the clues have been read" {
  tab = open_game([:owl, :raccoon, :mouse])
  tab.set_storage_full(true)
  play_night(tab, ["Red", "Blue", "Green"])
  _ = read_clues(tab, 3)
  tab.reload()
  expect tab.is_visible("Who’s playing?")
}
