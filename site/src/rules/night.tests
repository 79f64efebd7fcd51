import ./helpers { deal_of, layout, random_round, round_of }

test "roles act by the clock, and not by their seats" {
  night = Night(round_of([(:bear, :yellow), (:raccoon, :yellow), (:squirrel, :red)]))
  expect night.wakers() == [2, 1, 0]
  expect layout(night.pantry_at(Role.raccoon.hour())) == "🧀🍓🍐🧁🍭🍩"
  expect layout(night.pantry_at(Role.bear.hour())) == "🧀-🍐🧁🍭🍩"
  expect layout(night.pantry_at(dawn)) == "🧀🍭🍐🧁-🍩"
  expect night.loot() == :strawberry
}

test "a Raccoon who finds a lock raids the next cupboard clockwise" {
  night = Night(round_of([(:tortoise, :pink), (:raccoon, :pink), (:fox, :red)]))
  expect night.stood_at(1) == :red
  expect layout(night.pantry_at(dawn)) == "-🧀🍐🧁🍭🍩"
}

test "the Badger's lock is too late for the Raccoon, but stops the Bear" {
  night = Night(round_of([(:badger, :green), (:raccoon, :green), (:bear, :blue)]))
  expect night.loot() == :pear
  expect layout(night.pantry_at(dawn)) == "🍓🧀-🧁🍭🍩"
}

test "a player who doesn't pick still goes somewhere" {
  expect Night(Round(deal_of([:owl, :raccoon, :mouse]))).loot() == :doughnut
}

test "a snack that's locked away stays there until dawn" (seed: u32) {
  night = Night(random_round(seed))
  for hour in 0..dawn {
    for cupboard in Cupboard.all.filter(it => night.pantry_at(hour).is_locked(it)) {
      expect night.pantry_at(dawn).is_locked(cupboard)
      expect night.pantry_at(dawn).snack_in(cupboard) == night.pantry_at(hour).snack_in(cupboard)
    }
  }
}
