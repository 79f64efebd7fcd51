import ./helpers { layout }

test "a swap trades two snacks, and a theft empties a cupboard" {
  var pantry = Pantry.at_dusk()
  pantry.swap(:red, :pink)
  pantry.steal_from(:red)
  expect layout(pantry) == "-🧀🍐🧁🍭🍓"
  expect pantry.stolen == [Snack.doughnut]
  expect pantry.cupboard_of(:strawberry) == Cupboard.pink
  expect pantry.cupboard_of(:doughnut) is none
}

test "a lock stops a swap from either side, and a theft" {
  var pantry = Pantry.at_dusk()
  pantry.lock(:green)
  pantry.swap(:green, :blue)
  pantry.swap(:yellow, :green)
  pantry.steal_from(:green)
  expect layout(pantry) == "🍓🧀🍐🧁🍭🍩"
}

test "a cupboard's neighbors are where the picture has them" (cupboard: Cupboard) {
  next = clockwise_from(cupboard)
  expect (next.row - cupboard.row).abs() + (next.column - cupboard.column).abs() == 1
  expect across_from(cupboard).column == cupboard.column
  expect across_from(cupboard).row != cupboard.row
  expect shelf_of(cupboard).map(it => (it.row, it.column))
    == [(cupboard.row, 0), (cupboard.row, 1), (cupboard.row, 2)]
}
