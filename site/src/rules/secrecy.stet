// The proof that the public prompts and their timing never depend on who holds which role.
import ./game { Event, Game, Table }

// Two games at the same table stay alike in public, however the roles were dealt and whatever was
// chosen in private, so long as the same turns end with no choice. Each second is a cue, so this
// covers the timing as well as the prompts.
pub proof fn public_side_ignores_secrets(one: Game, another: Game, a: [Event], b: [Event]) {
  require one.table == another.table and public_part(one, a) == public_part(another, b)
  claim played(one, a).table == played(another, b).table

  // Each game's table follows from its public part alone, and those are the same.
  choices_never_reach_the_table(one, a)
  choices_never_reach_the_table(another, b)  // Likewise for the other game.
}

// Nor does the deal decide which turns end with no choice. If the players do the same things, the
// table is offered the same extra goes, whoever holds which role.
pub proof fn offers_ignore_roles(one: Game, another: Game, events: [Event]) {
  require differ_only_in_deal(one, another)
  claim differ_only_in_deal(played(one, events), played(another, events))

  if events.size > 0 { offers_ignore_roles(one, another, events[..events.size - 1]) }
}

spec fn differ_only_in_deal(one: Game, another: Game) -> Bool {
  one.table == another.table
    and one.hidden_round().picks == another.hidden_round().picks
    and one.hidden_round().votes == another.hidden_round().votes
}

proof fn choices_never_reach_the_table(game: Game, events: [Event]) {
  claim played(game, events).table == told(game.table, public_part(game, events))

  if events.size > 0 {
    choices_never_reach_the_table(game, events[..events.size - 1])
  }
}

// Every event but the choices, each with whether it ended a turn that was missed.
spec fn public_part(game: Game, events: [Event]) -> [(Event, Bool)] {
  last = events.last() else return []
  earlier = events[..events.size - 1]
  if last is :choice(_) { return public_part(game, earlier) }
  public_part(game, earlier) + [(last, played(game, earlier).is_missed_at(last))]
}

pub spec fn played(game: Game, events: [Event]) -> Game {
  last = events.last() else return game
  with_event(played(game, events[..events.size - 1]), last)
}

spec fn told(table: Table, events: [(Event, Bool)]) -> Table {
  (last, is_missed) = events.last() else return table
  with_public_event(told(table, events[..events.size - 1]), last, is_missed)
}

fn with_event(take game: Game, event: Event) -> Game {
  game.apply(event)
  game
}

// The table after an event, worked out with no sight of the round.
pub fn with_public_event(take table: Table, event: Event, is_missed: Bool) -> Table {
  if event is :cue(cue) { table.narrator.hear(cue, is_undecided: is_missed) }
  if event is :note(seat, story) and seat < table.stories.size { table.stories[seat] = story }
  table
}
