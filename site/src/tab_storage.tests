import test_tabs { BrowserTab, css, open_blank_tab, open_tab, wait }
import ./playing {
  QuietSpeaker, heading, open_at, open_game, open_small_game, open_turn, play_night, read_clues,
  skip_to_ending, vote,
}
import ./voice { Speaker }

with test_tabs, Speaker = QuietSpeaker {}

fn backups(tab: BrowserTab) -> Int {
  tab.stored_keys(:local).count(key => key.starts_with(backup_prefix))
}

test "a duplicated tab has its own game from then on" {
  original = open_game([:raccoon, :owl, :mouse])
  original.click("Begin the night")
  twin = open_blank_tab()
  for key in original.stored_keys(:tab) { twin.store(:tab, key, original.stored(:tab, key)) }
  twin.visit("/")
  expect heading(twin) == "Pass to Ada"

  (ended, kept) = each((original, twin), (twin, original))
  for button in ["End game", "End it"] { ended.click(button) }
  kept.reload()
  open_turn(kept, "Ada")
  expect heading(kept) == "You’re the Raccoon"
  ended.reload()
  expect ended.is_visible("Who’s playing?")
}

test "a tab keeps one backup, which goes after a day without ending its game" {
  tab = open_game([:raccoon, :owl, :mouse])
  tab.click("Begin the night")
  tab.reload()
  wait(23h)
  expect backups(open_tab("/")) == 1
  wait(2h)
  expect backups(open_tab("/")) == 0
  tab.reload()
  expect heading(tab) == "Pass to Ada"
}

fn backed_up(tab: BrowserTab) -> Backup {
  key = tab.stored(:tab, "backup_key") else panic("the tab has no key")
  json.decode<Backup>(tab.stored(:local, key) else panic("there's no backup"))
}

test "End game says what would be lost, and leaves a backup with the wins and no game" {
  tab = open_small_game()
  play_night(tab, ["Purple", "Green", "Red"])
  tab.click("End game")
  expect tab.is_visible("Nobody will find out who raided the pantry.")
  tab.click("Keep playing")
  _ = read_clues(tab, 3)
  tab.click("Start talking")
  vote(tab, ["Ben", "Ada", "Ada"])

  // The save that counts the votes already has the wins.
  tally = `{"wins":{"Ben":1,"Cy":1}}`
  expect backed_up(tab).scores == tally and backed_up(tab).game == tab.stored(:tab, "game")
  tab.click("End game")
  expect tab.is_visible("You won’t be able to come back to what happened in the night.")
  tab.click("End it")
  expect backed_up(tab).scores == tally and backed_up(tab).game is none
}

test "the tab's copy of the game and the wins counts, unless the backup is newer" {
  tab = open_at(:ballots_in)
  wait(2s)
  old_copy = tab.stored_keys(:tab).map(key => (key, tab.stored(:tab, key)))
  tab.click("Count the votes")
  tab.close()

  // This is what Chromium can give to an earlier visit that it loads again.
  is_newer = each(true, false)
  visit = open_blank_tab()
  for (key, text) in old_copy.filter(it => it.0 != "is_open") { visit.store(:tab, key, text) }
  if not is_newer { visit.store(:tab, "serial", "{backed_up(visit).serial}") }
  visit.visit("/")
  if is_newer {
    skip_to_ending(visit)
    expect visit.texts(css(".winner .wins")) == ["⭐ Won · 1 win tonight"]
  } else {
    expect heading(visit) == "The votes are in" and visit.stored(:tab, "scores") is none
  }
}
