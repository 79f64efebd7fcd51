fn said(fact: Fact) -> Text { sentence(fact, "You", ["Ada", "Ben"]) }

expect said(:saw(:red, none)) == "You saw that the red cupboard was empty."
expect said(:locked_away(:red, none)) == "You locked the red cupboard, which was empty."

expect said(:swapped(:red, :pear, :pink, none))
  == "You moved the 🍐 pear from the red cupboard to the pink one, which was empty."

expect said(:swapped(:red, none, :pink, :pear))
  == "You moved the 🍐 pear from the pink cupboard to the red one, which was empty."

expect said(:earlier_visitors(:red, 0)) == "Nobody had stood at the red cupboard earlier."
expect said(:earlier_visitors(:red, 2)) == "2 players had stood at the red cupboard earlier."
expect said(:last_visitor(:red, none)) == "Nobody had stood at the red cupboard earlier."
expect said(:clear_trail(1, :blue)) == "Ben’s footprints led straight to the blue cupboard."

// With those above, every kind of clue has its sentence written out.
expect said(:went_to(:green)) == "You crept to the green cupboard."
expect said(:saw(:blue, :cheese)) == "You saw the 🧀 cheese in the blue cupboard."
expect said(:found_locked(:pink)) == "You found the pink cupboard locked."
expect said(:locked_away(:blue, :pear)) == "You locked the 🍐 pear in the blue cupboard."

expect said(:swapped(:red, :pear, :pink, :cheese))
  == "You moved the 🍐 pear to the pink cupboard, and the 🧀 cheese to the red one."

expect said(:stole(:yellow, :cupcake)) == "You stole the 🧁 cupcake from the yellow cupboard."
expect said(:earlier_visitors(:red, 1)) == "1 player had stood at the red cupboard earlier."
expect said(:last_visitor(:blue, 1)) == "Ben was the last to have stood at the blue cupboard."
expect said(:later_visitors(:red, 0)) == "Nobody came to the red cupboard after it was locked."
expect said(:later_visitors(:red, 3)) == "3 players came to the red cupboard after it was locked."
expect said(:missing(:lollipop)) == "The 🍭 lollipop was gone from the pantry."

expect said(:smudged_trail(0, :green, :pink))
  == "Ada’s smudged footprints led to either the green or the pink cupboard."
