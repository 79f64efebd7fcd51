expect plan(:badger, :red) == "lock the red cupboard"
expect plan(:raccoon, :blue) == "raid the blue cupboard"
expect plan(:fox, :blue) == "swap the blue and green cupboards’ snacks"
expect plan(:hound, :pink) == "peek in the pink cupboard"
expect plan(:owl, :red) == "peek along the top shelf from the red cupboard"

// rules/cards.stet proves that the night goes this way, so a card mustn't come to say otherwise.
test "each card names its role's hour and deed" {
  expect Role.all.map(role => "{hour_name(role.hour())}, {role.emoji} {role.title}: {power(role)}")
    == [
      "8 pm, 🐢 Tortoise: Locks a cupboard before the raid, and counts who comes to it later.",
      "9 pm, 🐿️ Squirrel: Swaps a cupboard’s snack with the next one clockwise.",
      "10 pm, 🦊 Fox: Knows the Raccoon, and wins with it. Swaps a snack with the one above or below.",
      "11 pm, 🦉 Owl: Peeks along a whole shelf, just before the raid.",
      "Midnight, 🦝 Raccoon: Steals a snack. If the cupboard is locked, raids the next one clockwise.",
      "1 am, 🦡 Badger: Locks a cupboard after the raid, and counts who comes to it later.",
      "2 am, 🐻 Bear: Sleepwalks, and swaps a snack with the one above or below.",
      "3 am, 🐭 Mouse: Peeks in a cupboard, and counts who stood there earlier.",
      "4 am, 🐶 Hound: Peeks in a cupboard, and smells who stood there last.",
      "5 am, 🐓 Rooster: Peeks in a cupboard, and at dawn finds footprints with no smudge.",
    ]
}
