// What the host chooses before a game.
import json { Json }
import random
import unicode
import ./deal { Deal }
import ./game { Event, Game, Table }
import ./narrator { Narrator, Pace, TalkMinutes }
import ./replay { played }
import ./roles { Role, cast_problem, max_players, suggested_cast }
import ./round { Round }

pub const longest_name = 14

pub type NameProblem = blank | reserved | too_long | taken | table_is_full

// The narrator calls players by name, so no two may be alike. `add_player` is stricter than this,
// which is also what a saved setup has to pass to be read back.
pub type Names = List<Text> where are_distinct(it)

fn are_distinct(names: [Text]) -> Bool {
  Set.of(names.map(name => unicode.name_key(name))).size == names.size
}

pub data Setup {
  names: Names = [],
  // Until the host changes the cast, it follows the number of players.
  chosen_cast: List<Role>? = none,
  pace: Pace = :steady,
  talk_minutes: TalkMinutes = 4,
  // The switch "Tell us what to say".
  has_scripts: Bool = false,
}

Setup is Json

pub fn Setup.add_player(edit self, typed: Str) {
  name = words_without(typed, is_direction_mark)
  if look_of(name).is_empty() { fail NameProblem.blank }
  if is_reserved(name) { fail NameProblem.reserved }
  if name.char_count() > longest_name { fail NameProblem.too_long }
  if @names.size >= max_players { fail NameProblem.table_is_full }
  if @names.any(other => look_of(other) == look_of(name)) { fail NameProblem.taken }
  @names = Names.of(copy @names + [name]) else fail NameProblem.taken
}

// What a name comes to on the screen or read aloud. A name keeps its own unseen characters, since
// emoji and some scripts are joined by them.
fn look_of(name: Str) -> Text {
  unicode.name_key(words_without(name, unicode.is_default_ignorable))
}

// The clues put these words where a name could go. "No body" sounds the same when it's read aloud.
fn is_reserved(name: Str) -> Bool { look_of(name).replace(" ", "") is "nobody" | "you" | "i" }

// The words of `text`, one space apart.
fn words_without(text: Str, is_dropped: fn(Char) -> Bool) -> Text {
  unicode.words(unicode.split_where(text, is_dropped).join("")).join(" ")
}

// One of these in a name could turn the rest of a clue back to front.
fn is_direction_mark(char: Char) -> Bool {
  char is '\u{61c}' | '\u{200e}' | '\u{200f}' | '\u{202a}'..='\u{202e}' | '\u{2066}'..='\u{2069}'
}

pub fn Setup.remove_player(edit self, name: Str) { @names = @names.filter(other => other != name) }

// The cast, in the order that it wakes.
pub fn Setup.cast(self) -> List<Role> {
  claim result.has(:raccoon) and result == Role.all.filter(role => result.has(role))

  chosen = @chosen_cast else return suggested_cast(@names.size)
  Role.all.filter(role => role == :raccoon or chosen.has(role))
}

pub fn Setup.toggle_role(edit self, toggled: Role) {
  cast = @cast()
  @chosen_cast = Role.all.filter(role => cast.has(role) != (role == toggled))
}

// Returns none if there are too few players, or the cast doesn't suit them.
pub fn Setup.deal(self, edit rng: random.Rng) -> Game? {
  // What the table is shown comes from the host's choices alone, and not from the shuffle.
  claim if result is some(game) { game.table == @table() }

  claim (result is not none)
    == (3 <= @names.size <= 8 and cast_problem(@cast(), @names.size) is none)

  // The roles are dealt from the cast that the table is shown, and nobody has picked or voted yet.
  claim if result is some(game) {
    round = game.hidden_round()
    game.table.cast.has(round.deal.cover)
      and round.deal.hands.all(hand => game.table.cast.has(hand.role))
      and round.deal.hands.any(hand => hand.role == :fox) == game.table.cast.has(:fox)
      and round.picks.all(pick => pick is none)
      and round.votes.all(vote => vote is none)
      and game.table.narrator.stage == :opening
  }

  deal = try Deal.shuffled(@cast(), @names.size, edit rng)
  Game(@table(), Round(deal))
}

fn Setup.table(self) -> Table {
  Table(@names, @cast(), Narrator(@names.size, @pace, @talk_minutes, has_scripts: @has_scripts))
}

// The choices that this table was dealt from. `spare_minutes` is for a save that lacks its own.
pub fn setup_of(table: Table, spare_minutes: TalkMinutes) -> Setup? {
  Setup {
    names: try Names.of(table.names),
    chosen_cast: table.cast,
    pace: table.narrator.pace,
    talk_minutes: table.narrator.talk_minutes else spare_minutes,
    has_scripts: table.narrator.has_scripts,
  }
}

// However a game went, playing again gives the players, seating, cast, clocks and scripts that it
// began with.
pub proof fn playing_again_keeps_the_table(
  choices: Setup,
  game: Game,
  events: [Event],
  spare_minutes: TalkMinutes,
) {
  require choices.names.size > 0 and game.table == choices.table()
  claim setup_of(played(game, events).table, spare_minutes) is some(again)
    and again.table() == game.table

  if events.size > 0 {
    playing_again_keeps_the_table(choices, game, events[..events.size - 1], spare_minutes)
  }
}
