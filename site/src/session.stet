// The game that's being played. The game itself is private to this file, so a screen can only draw
// `table`, or a secret that the rules allow at that moment.
import json { Json }
import random
import storage
import ./rules/game { Event, Game }
import ./rules/narrator { Cue, TalkMinutes }
import ./rules/roles { Seat }
import ./rules/round { Choice }
import ./rules/setup { Setup, setup_of }
import ./rules/stories { Story }
import ./rules/verdict { has_won }

// Each tab has its own game, since two tabs would both run the clock and both show the secrets.
const storage_key = "game"

// A turn takes no choice until it has shown for this long, or a double tap would make one.
const settling_time = 500ms

var current: Game? = restore()

// When the latest private turn was opened or uncovered.
var uncovered_at = Clock.monotonic()

pub live table = @current?.table
pub live secret = @current?.secret()
pub live night = @current?.revealed()

data Scores { wins: Map<Text, Int> = Map() }
Scores is Json

live scores = storage.slot("scores", Scores {}, area: :tab, shows_notice: false)

// How many games each name has won in this tab.
pub live wins = @scores.value.wins

// The table can see that someone is having a turn, so any module may know it.
pub live is_private = @secret is not none

// This changes whenever a new prompt or turn begins.
pub live moment = @table.map(it => (it.narrator.stage, it.narrator.holder()))

pub fn start(choices: Setup) {
  var rng = random.new(Random.bytes(8).load_le64(0))
  @current = choices.deal(edit rng)
  save()
}

// Deals afresh to this game's own table, since another tab may have changed the remembered setup.
pub fn play_again(spare_minutes: TalkMinutes) {
  finished = @table else return
  if setup_of(finished, spare_minutes) is some(choices) { start(choices) } else { leave() }
}

pub fn leave() {
  @current = none
  save()
}

// This is for a game that may not have been told to its end. app.stet claims that it's asked about.
pub fn abandon() { leave() }

pub fn cue(heard: Cue) { apply(:cue(heard)) }

pub fn pause() { cue(:pause) }

pub fn choose(choice: Choice) {
  if Clock.monotonic() - @uncovered_at >= settling_time { apply(:choice(choice)) }
}

pub fn note(seat: Seat, story: Story) { apply(:note(seat, story)) }

fn apply(event: Event) {
  (was_private, was_over) = (@is_private, @night is not none)
  if edit @current is some(playing) {
    playing.apply(event)
    save()
  }

  if @is_private and not was_private { @uncovered_at = Clock.monotonic() }
  if not was_over { record_wins() }
}

fn record_wins() {
  (some(finished), some(played)) = (@night, @table) else return
  names =
    finished.seats().filter(seat => has_won(finished.round, seat)).map(seat => played.names[seat])
  @scores.change(it => for name in names { it.wins.get_or_insert(name, 0) += 1 })
}

// If the browser won't save it, the game still goes on until the page is reloaded. The older save
// has to go, or it would bring back a time before the players knew what they do now.
fn save() {
  is_saved = Storage.set(:tab, storage_key, @current.map(it => json.encode(it)))
  if not is_saved { _ = Storage.set(:tab, storage_key, none) }
}

// Anyone might be looking after a reload, so a private turn comes back covered.
fn restore() -> Game? {
  var saved = try json.try_decode<Game>(try Storage.get(:tab, storage_key))
  saved.apply(:cue(:pause))
  saved
}
