// What this tab saves, kept the same for all of its visits to the page.
//
// The tab's own storage isn't enough. Chromium caches it in each process, so an earlier visit goes
// on reading what it last saw, even after a reload. Local storage is kept in step, so each save
// leaves a backup there, under a key that only this tab knows.
import json { Json }
import page

const backup_prefix = "pantry-tab/"

// Nothing says when a tab has closed, so a backup goes once it's this old.
const backup_life = 24h

// Each save in a tab has a higher serial than the one before.
data Backup { serial: Int, made_at: Moment, game: Text?, scores: Text? }
Backup is Json { is_saved = true }

var backup_key = arrive()

task mark_while_open {
  loop {
    put(:tab, "is_open", "true")
    await Window.wait_for(["pagehide"])
    put(:tab, "is_open", none)
    await Window.wait_for(["pageshow"])
  }
}

// A duplicated tab starts with the storage of one whose page is still open, and needs its own key.
fn arrive() -> Text {
  drop_old_backups()
  if Storage.get(:tab, "backup_key") is some(key) and Storage.get(:tab, "is_open") is none {
    return key
  }

  key = "{backup_prefix}{page.uuid()}"
  put(:tab, "backup_key", key)
  key
}

fn drop_old_backups() {
  for key in Storage.keys(:local).filter(it => it.starts_with(backup_prefix)) {
    if backup_at(key) is some(it) and Clock.now() - it.made_at > backup_life {
      put(:local, key, none)
    }
  }
}

// The game that any visit in this tab saved last. This brings the scores up to date too.
pub fn latest_game() -> Text? {
  if backup_at(@backup_key) is some(newer) and newer.serial > own_serial() {
    put(:tab, "game", newer.game)
    put(:tab, "scores", newer.scores)
    put(:tab, "serial", "{newer.serial}")
  }

  Storage.get(:tab, "game")
}

// Saves the game, and backs it up together with the scores as they now stand.
pub fn save_game(game: Text?) {
  serial = max(own_serial(), backup_at(@backup_key)?.serial else 0) + 1
  put(:tab, "game", game)
  put(:tab, "serial", "{serial}")
  backup = Backup { serial, made_at: Clock.now(), game, scores: Storage.get(:tab, "scores") }
  put(:local, @backup_key, json.encode(backup))
}

fn own_serial() -> Int { Storage.get(:tab, "serial")?.to_int() else 0 }

fn backup_at(key: Str) -> Backup? { json.try_decode<Backup>(try Storage.get(:local, key)) }

// If the browser won't save this, the older text has to go, or it would bring back a time before
// the players knew what they do now.
fn put(area: page.StorageArea, key: Str, text: Text?) {
  if not Storage.set(area, key, text) { _ = Storage.set(area, key, none) }
}
