// Saves this tab's game and its count of wins, and keeps them the same for all of its visits to the
// page. Each tab has its own, since two tabs would both run the clock and both show the secrets.
//
//   Where          Key            What it holds
//   The tab        game           The Game, with every secret in it
//                  scores         The Scores
//                  serial         The number of the save that those two came from
//                  backup_key     The key of this tab's backup
//                  is_open        A mark that the page is open, by which a duplicated tab is known
//   Local storage  pantry-tab/ID  A Backup of the game and the scores, with its own serial
//
// The tab's copy counts, unless the backup has a higher serial. That happens because Chromium
// caches the tab's storage in each process, so an earlier visit goes on reading what it last saw,
// even after a reload. Local storage is kept in step.
//
// The page stores just two other things, in local storage, and all tabs share them: "setup"
// (host.stet) and "is_sound_on" (voice.stet).
import json { Json }
import page
import storage
import ./rules/game { Game }

const scores_key = "scores"
const backup_prefix = "pantry-tab/"

// Nothing says when a tab has closed, so a backup goes once it's this old.
const backup_life = 24h

data Scores { wins: Map<Text, Int> = Map() }
Scores is Json

// Each save in a tab has a higher serial than the one before.
data Backup { serial: Int, made_at: Moment, game: Text?, scores: Text? }
Backup is Json { is_saved = true }

var backup_key = arrive()

// The saved game's text when this visit last saved or caught up.
var last_seen: Text? = sync_with_backup()

live scores = storage.slot(scores_key, Scores {}, area: :tab, shows_notice: false)

// How many games each name has won in this tab.
pub live wins = @scores.value.wins

// The game as it was when this visit last saved or caught up. One that breaks a rule is dropped.
pub fn saved_game() -> Game? { json.try_decode<Game>(try @last_seen) }

// Saves the game, adds a win for each of `new_winners`, and backs up both together. If the browser
// won't save them, the game still goes on until the page is reloaded.
pub fn save(game: Game?, new_winners: [Text] = []) {
  if not new_winners.is_empty() {
    @scores.change(it => for name in new_winners { it.wins.get_or_insert(name, 0) += 1 })
  }

  backup = Backup {
    serial: max(own_serial(), backup_at(@backup_key)?.serial else 0) + 1,
    made_at: Clock.now(),
    game: game.map(it => json.encode(it)),
    scores: Storage.get(:tab, scores_key),
  }

  put(:tab, "game", backup.game)
  put(:tab, "serial", "{backup.serial}")
  put(:local, @backup_key, json.encode(backup))
  @last_seen = sync_with_backup()
}

// Takes up what another visit in this tab has saved since, and returns whether the game changed.
pub fn catch_up() -> Bool {
  latest = sync_with_backup()
  if latest == @last_seen { return false }
  @last_seen = latest
  @scores.read_again()
  true
}

// Overwrites the tab's copy if the backup is newer, and returns the game's text as it then stands.
fn sync_with_backup() -> Text? {
  if backup_at(@backup_key) is some(newer) and newer.serial > own_serial() {
    put(:tab, "game", newer.game)
    put(:tab, scores_key, newer.scores)
    put(:tab, "serial", "{newer.serial}")
  }

  Storage.get(:tab, "game")
}

task mark_while_open {
  loop {
    put(:tab, "is_open", "true")
    await Window.wait_for(["pagehide"])
    put(:tab, "is_open", none)
    await Window.wait_for(["pageshow"])
  }
}

// A duplicated tab starts with the storage of one whose page is still open, and needs its own key.
fn arrive() -> Text {
  drop_old_backups()
  if Storage.get(:tab, "backup_key") is some(key) and Storage.get(:tab, "is_open") is none {
    return key
  }

  key = "{backup_prefix}{page.uuid()}"
  put(:tab, "backup_key", key)
  key
}

fn drop_old_backups() {
  for key in Storage.keys(:local).filter(it => it.starts_with(backup_prefix)) {
    if backup_at(key) is some(it) and Clock.now() - it.made_at > backup_life {
      put(:local, key, none)
    }
  }
}

fn own_serial() -> Int { Storage.get(:tab, "serial")?.to_int() else 0 }

fn backup_at(key: Str) -> Backup? { json.try_decode<Backup>(try Storage.get(:local, key)) }

// If the browser won't save this, the older text has to go, or it would bring back a time before
// the players knew what they do now.
fn put(area: page.StorageArea, key: Str, text: Text?) {
  if not Storage.set(area, key, text) { _ = Storage.set(area, key, none) }
}
