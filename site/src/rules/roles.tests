test "the suggested cast is fair at every size of table" {
  count = each(min_players..=max_players)
  expect cast_problem(suggested_cast(count), count) is none
  expect suggested_cast(count).size == count + 2
}

test "an unfair cast is refused, with the reason" {
  expect cast_problem([:owl, :bear, :mouse, :hound], 3) is some(:no_raccoon)
  expect cast_problem([:raccoon, :owl, :bear], 3) is some(:needs_more_roles(1))
  expect cast_problem([:raccoon, :owl, :owl, :owl], 3) is some(:needs_more_roles(2))
  expect cast_problem([:raccoon, :owl, :bear, :mouse], 3) is none
  expect cast_problem(Role.all, 4) is some(:fox_needs_more_players)
  expect cast_problem(Role.all, 5) is none
}
