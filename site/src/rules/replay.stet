// What a game or a narrator comes to after a run of events, for the proofs to speak of. These run
// the real code, so they say nothing about what it ought to do.
import ./game { Event, Game }
import ./narrator { Cue, Narrator }

pub spec fn played(game: Game, events: [Event]) -> Game {
  last = events.last() else return game
  with_event(played(game, events[..events.size - 1]), last)
}

fn with_event(take game: Game, event: Event) -> Game {
  game.apply(event)
  game
}

pub spec fn with_cues(narrator: Narrator, cues: [Cue]) -> Narrator {
  last = cues.last() else return narrator
  with_cue(with_cues(narrator, cues[..cues.size - 1]), last)
}

pub fn with_cue(take narrator: Narrator, cue: Cue) -> Narrator {
  narrator.hear(cue)
  narrator
}
