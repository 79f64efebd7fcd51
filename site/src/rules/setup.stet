// What the host chooses before a game.
import json { Json }
import random
import unicode
import ./deal { Deal }
import ./game { Game, Table }
import ./narrator { Narrator, Pace, TalkMinutes }
import ./roles { Role, max_players, suggested_cast }
import ./round { Round }

pub const longest_name = 14

pub type NameProblem = blank | too_long | taken | table_is_full

// The narrator calls players by name, so no two may be alike.
pub type Names = List<Text> where are_distinct(it)

fn are_distinct(names: [Text]) -> Bool {
  Set.of(names.map(name => unicode.name_key(name))).size == names.size
}

pub data Setup {
  names: Names = [],
  // Until the host changes the cast, it follows the number of players.
  chosen_cast: List<Role>? = none,
  pace: Pace = :steady,
  talk_minutes: TalkMinutes = 4,
}

Setup is Json

pub fn Setup.add_player(edit self, typed: Str) {
  name = Text(unicode.trim(typed))
  if name.is_empty() { fail NameProblem.blank }
  if name.char_count() > longest_name { fail NameProblem.too_long }
  if @names.size >= max_players { fail NameProblem.table_is_full }
  @names = Names.of(copy @names + [name]) else fail NameProblem.taken
}

pub fn Setup.remove_player(edit self, name: Str) { @names = @names.filter(other => other != name) }

// The cast, in the order that it wakes.
pub fn Setup.cast(self) -> List<Role> {
  chosen = @chosen_cast else return suggested_cast(@names.size)
  Role.all.filter(role => role == :raccoon or chosen.has(role))
}

pub fn Setup.toggle_role(edit self, toggled: Role) {
  cast = @cast()
  @chosen_cast = Role.all.filter(role => cast.has(role) != (role == toggled))
}

// Returns none if there are too few players, or the cast doesn't suit them.
pub fn Setup.deal(self, edit rng: random.Rng) -> Game? {
  // What the table is shown comes from the host's choices alone, and not from the shuffle.
  claim if result is some(game) { game.table == @table() }

  deal = try Deal.shuffled(@cast(), @names.size, edit rng)
  Game(@table(), Round(deal))
}

fn Setup.table(self) -> Table {
  Table(@names, @cast(), Narrator(@names.size, @pace, @talk_minutes))
}
