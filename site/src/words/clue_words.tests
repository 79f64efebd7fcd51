fn said(fact: Fact) -> Text { sentence(fact, "You", ["Ada", "Ben"]) }

expect said(:saw(:red, none)) == "You saw that the red cupboard was empty."
expect said(:locked_away(:red, none)) == "You locked the red cupboard, which was empty."

expect said(:swapped(:red, :pear, :pink, none))
  == "You moved the 🍐 pear from the red cupboard to the pink one, which was empty."

expect said(:swapped(:red, none, :pink, :pear))
  == "You moved the 🍐 pear from the pink cupboard to the red one, which was empty."

expect said(:earlier_visitors(:red, 0)) == "Nobody had stood at the red cupboard earlier."
expect said(:earlier_visitors(:red, 2)) == "2 players had stood at the red cupboard earlier."
expect said(:last_visitor(:red, none)) == "Nobody had stood at the red cupboard earlier."
expect said(:clear_trail(1, :blue)) == "Ben’s footprints led straight to the blue cupboard."
