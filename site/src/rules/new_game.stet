// Deals a game from the host's choices.
import random
import ./deal { Deal }
import ./game { Game, Table }
import ./narrator { Narrator }
import ./roles { cast_problem }
import ./round { Round }
import ./setup { Setup }

// Returns none if there are too few players, or the cast doesn't suit them.
pub fn deal_game(choices: Setup, edit rng: random.Rng) -> Game? {
  // What the table is shown comes from the host's choices alone, and not from the shuffle.
  claim if result is some(game) { game.table == table_for(choices) }

  claim (result is not none)
    == (3 <= choices.names.size <= 8 and cast_problem(choices.cast(), choices.names.size) is none)

  // The roles are dealt from the cast that the table is shown, and nobody has picked or voted yet.
  claim if result is some(game) {
    round = game.hidden_round()
    game.table.cast.has(round.deal.cover)
      and round.deal.hands.all(hand => game.table.cast.has(hand.role))
      and round.deal.hands.any(hand => hand.role == :fox) == game.table.cast.has(:fox)
      and round.picks.all(pick => pick is none)
      and round.votes.all(vote => vote is none)
      and game.table.narrator.stage == :opening
  }

  deal = try Deal.shuffled(choices.cast(), choices.names.size, edit rng)
  Game(table_for(choices), Round(deal))
}

pub fn table_for(choices: Setup) -> Table {
  narrator = Narrator(
    choices.names.size,
    choices.pace,
    choices.talk_minutes,
    has_scripts: choices.has_scripts,
  )
  Table(choices.names, choices.cast(), narrator)
}
