// The proof that the public prompts and their timing never depend on who holds which role, or on
// what or whether they chose.
import ./game { Event, Game, Table }
import ./replay { played }

// Two games at the same table stay alike in public, however the roles were dealt, and whatever was
// chosen in private, if anything. The table includes the offer of another go. Each second is a cue,
// so this covers the timing as well as the prompts.
pub proof fn public_side_ignores_secrets(one: Game, another: Game, a: [Event], b: [Event]) {
  require one.table == another.table and public_part(a) == public_part(b)
  claim played(one, a).table == played(another, b).table

  // Each game's table follows from the public events alone, and those are the same.
  choices_never_reach_the_table(one, a)
  choices_never_reach_the_table(another, b)  // Likewise for the other game.
}

proof fn choices_never_reach_the_table(game: Game, events: [Event]) {
  claim played(game, events).table == told(game.table, public_part(events))

  last = events.last() else return
  earlier = events[..events.size - 1]
  choices_never_reach_the_table(game, earlier)
  prove public_part(events) == public_part(earlier) + public_part([last])
  prove played(game, events).table == with_public_event(played(game, earlier).table, last)
}

spec fn public_part(events: [Event]) -> [Event] { events.filter(event => event is not :choice(_)) }

spec fn told(table: Table, events: [Event]) -> Table {
  last = events.last() else return table
  with_public_event(told(table, events[..events.size - 1]), last)
}

// The table after an event, worked out with no sight of the round.
pub fn with_public_event(take table: Table, event: Event) -> Table {
  if event is :cue(cue) { table.narrator.hear(cue) }
  if event is :note(seat, story) and seat < table.stories.size { table.stories[seat] = story }
  table
}
