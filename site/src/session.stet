// The game that's being played. The game itself is private to this file, so a screen can only draw
// `table`, or a secret that the rules allow at that moment. tab_storage.stet saves it.
import random
import ./rules/game { Event, Game }
import ./rules/narrator { Cue, TalkMinutes }
import ./rules/new_game { deal_game }
import ./rules/playing_again { setup_of }
import ./rules/roles { Seat }
import ./rules/round { Choice }
import ./rules/setup { Setup }
import ./rules/stories { Story }
import ./rules/verdict { has_won }
import ./tab_storage

// A turn takes no choice until it has shown for this long, or a double tap would make one.
const settling_time = 500ms

var current: Game? = restored_game()

// This goes up when the game is taken over from another visit, and the page starts afresh.
pub var takeovers = 0

// When the latest private turn was opened or uncovered.
var uncovered_at = Clock.monotonic()

pub live table = @current?.table
pub live secret = @current?.secret()
pub live night = @current?.revealed()

pub live wins = tab_storage.wins

// The table can see that someone is having a turn, so any module may know it.
pub live is_private = @secret is not none

// This changes whenever a new prompt or turn begins.
pub live moment = @table.map(it => (it.narrator.stage, it.narrator.holder()))

// A browser keeps an earlier visit to the page alive, and Back or Forward wakes it as it was left.
// The other visit's last save may be heard of a moment later.
task catch_up_on_return {
  loop {
    await Window.wait_for(["pageshow", "storage"])
    _ = catch_up()
  }
}

pub fn start(choices: Setup) {
  if catch_up() { return }
  var rng = random.new(Random.bytes(8).load_le64(0))
  @current = deal_game(choices, edit rng)
  tab_storage.save(@current)
}

// Deals afresh to this game's own table, since another tab may have changed the remembered setup.
pub fn play_again(fallback_minutes: TalkMinutes) {
  finished = @table else return
  if setup_of(finished, fallback_minutes) is some(choices) { start(choices) } else { leave() }
}

pub fn leave() {
  if catch_up() { return }
  @current = none
  tab_storage.save(@current)
}

// This is for a game that may not have been told to its end. app.stet claims that it's asked about.
pub fn abandon() { leave() }

pub fn cue(heard: Cue) { apply(:cue(heard)) }

pub fn pause() { cue(:pause) }

pub fn choose(choice: Choice) {
  if Clock.monotonic() - @uncovered_at >= settling_time { apply(:choice(choice)) }
}

pub fn note(seat: Seat, story: Story) { apply(:note(seat, story)) }

fn apply(event: Event) {
  if catch_up() { return }
  (was_private, was_over) = (@is_private, @night is not none)
  if edit @current is some(playing) { playing.apply(event) } else { return }
  if @is_private and not was_private { @uncovered_at = Clock.monotonic() }
  tab_storage.save(@current, new_winners: if was_over { [] } else { winners() })
}

// Nobody has won until the votes are counted.
fn winners() -> List<Text> {
  (some(finished), some(played)) = (@night, @table) else return []
  finished.seats().filter(seat => has_won(finished.round, seat)).map(seat => played.names[seat])
}

// Takes the game over if another visit has played on, and returns whether it did. Every change
// starts with this, since one that was meant for the old game has to be dropped.
fn catch_up() -> Bool {
  if not tab_storage.catch_up() { return false }
  @current = restored_game()
  @takeovers += 1
  true
}

// Anyone might be looking after a reload or a return, so a private turn comes back covered.
fn restored_game() -> Game? {
  var saved = try tab_storage.saved_game()
  saved.apply(:cue(:pause))
  saved
}
