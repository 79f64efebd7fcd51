// "Play again" reads the host's choices back from the finished game.
import ./game { Event, Game, Table }
import ./names { Names }
import ./narrator { TalkMinutes }
import ./new_game { table_for }
import ./replay { played }
import ./setup { Setup }

// The choices that this table was dealt from. An older save doesn't have the discussion's length,
// and takes `fallback_minutes`.
pub fn setup_of(table: Table, fallback_minutes: TalkMinutes) -> Setup? {
  Setup {
    names: try Names.of(table.names),
    chosen_cast: table.cast,
    pace: table.narrator.pace,
    talk_minutes: table.narrator.talk_minutes else fallback_minutes,
    has_scripts: table.narrator.has_scripts,
  }
}

// However a game went, playing again gives the players, seating, cast, clocks and scripts that it
// began with.
pub proof fn playing_again_keeps_the_table(
  choices: Setup,
  game: Game,
  events: [Event],
  fallback_minutes: TalkMinutes,
) {
  require choices.names.size > 0 and game.table == table_for(choices)
  claim setup_of(played(game, events).table, fallback_minutes) is some(again)
    and table_for(again) == game.table

  if events.size > 0 {
    playing_again_keeps_the_table(choices, game, events[..events.size - 1], fallback_minutes)
  }
}
