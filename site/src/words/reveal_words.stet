// What the narrator says once the votes are in, and there's nothing left to hide.
import ../rules/clues { clues_for }
import ../rules/night { Night }
import ../rules/roles { Seat }
import ../rules/verdict { accused, has_won, is_caught }
import ./clue_words { sentence, the }
import ./role_words { hour_name }

pub fn accusation(night: Night, names: [Text]) -> Text {
  if accused(night.round) is some(seat) { return "The house accuses {names[seat]}" }
  if night.round.votes.all(vote => vote is none) { return "Nobody voted" }
  "It’s a tie, so nobody is accused"
}

pub fn unmasking(night: Night, seat: Seat, names: [Text]) -> Text {
  "{hour_name(night.hour_of(seat))}: {names[seat]} was the {night.role_of(seat).title}"
}

// A player's hour is retold in the words of their own clues, which are proved to be true.
pub fn deeds(night: Night, seat: Seat, names: [Text]) -> List<Text> {
  clues_for(night, seat)
    .filter(clue => clue.hour == night.hour_of(seat))
    .map(clue => sentence(clue.fact, names[seat], names))
}

pub fn outcome(night: Night, names: [Text]) -> Text {
  raider = names[night.round.deal.raider()]
  if is_caught(night.round) {
    "{raider} was caught with {the(night.loot())}!"
  } else {
    "{raider} got away with {the(night.loot())}!"
  }
}

pub fn winners(night: Night, names: [Text]) -> Text {
  won = night.seats().filter(seat => has_won(night.round, seat)).map(seat => names[seat])
  "{listed(won)} {if won.size == 1 { "wins" } else { "win" }}."
}

pub fn listed(items: [Text], last: Str = "and") -> Text {
  if items.size <= 1 { return items.join("") }
  "{items[..items.size - 1].join(", ")} {last} {items[items.size - 1]}"
}
