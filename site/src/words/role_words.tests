import ../rules/clues { clues_for }
import ../rules/helpers { random_round }
import ../rules/night { Night }

expect plan(:badger, :red) == "lock the red cupboard"
expect plan(:raccoon, :blue) == "raid the blue cupboard"
expect plan(:fox, :blue) == "swap the blue and green cupboards’ snacks"
expect plan(:hound, :pink) == "peek in the pink cupboard"
expect plan(:owl, :red) == "peek along the top shelf from the red cupboard"

// rules/cards.stet proves that the night goes this way, so a card mustn't come to say otherwise.
test "each card names its role's hour and deed" {
  expect Role.all.map(role => "{hour_name(role.hour())}, {role.emoji} {role.title}: {power(role)}")
    == [
      "8 pm, 🐢 Tortoise: Locks a cupboard before the raid, and counts who comes to it later.",
      "9 pm, 🐿️ Squirrel: Swaps a cupboard’s snack with the next one clockwise.",
      "10 pm, 🦊 Fox: Knows the Raccoon, and wins with it. Swaps a snack with the one above or below.",
      "11 pm, 🦉 Owl: Peeks along a whole shelf, just before the raid.",
      "Midnight, 🦝 Raccoon: Steals a snack. If the cupboard is locked, raids the next one clockwise.",
      "1 am, 🦡 Badger: Locks a cupboard after the raid, and counts who comes to it later, unless it’s already locked.",
      "2 am, 🐻 Bear: Sleepwalks, and swaps a snack with the one above or below.",
      "3 am, 🐭 Mouse: Peeks in a cupboard, and counts who stood there earlier, unless it’s locked.",
      "4 am, 🐶 Hound: Peeks in a cupboard, and smells who stood there last, unless it’s locked.",
      "5 am, 🐓 Rooster: Peeks in a cupboard, and at dawn finds footprints with no smudge.",
    ]
}

test "a card that promises news of visitors makes an exception just if a lock can withhold it" {
  var told = Set<Role>(), untold = Set<Role>()
  for seed in 0..500 {
    night = Night(random_round(seed))
    for seat in night.seats() {
      facts = clues_for(night, seat).map(clue => clue.fact)
      if facts.any(it => it is :earlier_visitors(..) | :last_visitor(..) | :later_visitors(..)) {
        told.add(night.role_of(seat))
      } else {
        untold.add(night.role_of(seat))
      }
    }
  }

  for role in Role.all {
    expect power(role).contains(" who ") == told.has(role)
    expect power(role).contains("unless") == (told.has(role) and untold.has(role))
  }
}
