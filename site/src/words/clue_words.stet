// Puts clues into words.
import ../rules/clues { Fact }
import ../rules/pantry { Snack }

// `who` is "You" on a private turn, and the player's name when the night is retold.
pub fn sentence(fact: Fact, who: Str, names: [Text]) -> Text {
  match fact {
    :went_to(at) => "{who} crept to the {at.name} cupboard."
    :saw(at, some(snack)) => "{who} saw {the(snack)} in the {at.name} cupboard."
    :saw(at, none) => "{who} saw that the {at.name} cupboard was empty."
    :found_locked(at) => "{who} found the {at.name} cupboard locked."
    :locked_away(at, some(snack)) => "{who} locked {the(snack)} in the {at.name} cupboard."
    :locked_away(at, none) => "{who} locked the {at.name} cupboard, which was empty."
    :swapped(a, some(from_a), b, some(from_b)) =>
      "{who} moved {the(from_a)} to the {b.name} cupboard, and {the(from_b)} to the {a.name} one."
    :swapped(from, some(snack), to, none) | :swapped(to, none, from, some(snack)) => "{who} moved {the(snack)} from the {from.name} cupboard to the {to.name} one, which was empty."
    :swapped(a, none, b, none) => "{who} found the {a.name} and {b.name} cupboards empty."
    :stole(at, snack) => "{who} stole {the(snack)} from the {at.name} cupboard."
    :earlier_visitors(at, count) => "{people(count)} had stood at the {at.name} cupboard earlier."
    :last_visitor(at, some(seat)) =>
      "{names[seat]} was the last to have stood at the {at.name} cupboard."
    :last_visitor(at, none) => "Nobody had stood at the {at.name} cupboard earlier."
    :later_visitors(at, count) =>
      "{people(count)} came to the {at.name} cupboard after it was locked."
    :missing(snack) => "The {snack.emoji} {snack.name} was gone from the pantry."
    :clear_trail(seat, at) => "{names[seat]}’s footprints led straight to the {at.name} cupboard."
    :smudged_trail(seat, a, b) =>
      "{names[seat]}’s smudged footprints led to either the {a.name} or the {b.name} cupboard."
  }
}

pub fn the(snack: Snack) -> Text { "the {snack.emoji} {snack.name}" }

fn people(count: Int) -> Text {
  if count == 0 { "Nobody" } else { count.with_noun("player", "players") }
}
