import ./helpers { round_of }

test "only a role that's been named twice is disputed" {
  stories = [Story { role: :owl }, Story {}, Story { role: :bear }, Story { role: :owl }, Story {}]
  expect [0, 1, 2, 3, 4].filter(seat => is_disputed(stories, seat)) == [0, 3]
}

test "a Raccoon who was turned away by a lock can truthfully name either cupboard" {
  night = Night(round_of([(:tortoise, :red), (:raccoon, :red), (:owl, :blue)]))
  expect Cupboard.all.filter(cupboard => not is_fib(Story { cupboard }, night, 1))
    == [Cupboard.red, :yellow]
}
