// Which names the players may have.
import unicode
import ./roles { max_players }

pub const longest_name = 14

pub type NameProblem = blank | reserved | too_long | taken | table_is_full

// The narrator calls players by name, so no two may be alike. `with_name` is stricter than this,
// which is also what a saved setup has to pass to be read back.
pub type Names = List<Text> where are_distinct(it)

fn are_distinct(names: [Text]) -> Bool {
  Set.of(names.map(name => unicode.name_key(name))).size == names.size
}

// These names and the one that was typed, tidied. Fails with the reason if that one is refused.
pub fn with_name(names: Names, typed: Str) -> Names {
  name = words_without(typed, is_direction_mark)
  if look_of(name).is_empty() { fail NameProblem.blank }
  if is_reserved(name) { fail NameProblem.reserved }
  if name.char_count() > longest_name { fail NameProblem.too_long }
  if names.size >= max_players { fail NameProblem.table_is_full }
  if names.any(other => look_of(other) == look_of(name)) { fail NameProblem.taken }
  Names.of(copy names + [name]) else fail NameProblem.taken
}

// What a name comes to on the screen or read aloud. A name keeps its own unseen characters, since
// emoji and some scripts are joined by them.
fn look_of(name: Str) -> Text {
  unicode.name_key(words_without(name, unicode.is_default_ignorable))
}

// The clues put these words where a name could go. "No body" sounds the same when it's read aloud.
fn is_reserved(name: Str) -> Bool { look_of(name).replace(" ", "") is "nobody" | "you" | "i" }

// The words of `text`, one space apart.
fn words_without(text: Str, is_dropped: fn(Char) -> Bool) -> Text {
  unicode.words(unicode.split_where(text, is_dropped).join("")).join(" ")
}

// One of these in a name could turn the rest of a clue back to front.
fn is_direction_mark(char: Char) -> Bool {
  char is '\u{61c}' | '\u{200e}' | '\u{200f}' | '\u{202a}'..='\u{202e}' | '\u{2066}'..='\u{2069}'
}
