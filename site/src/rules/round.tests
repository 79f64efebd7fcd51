import ./helpers { deal_of }

test "a player can change their mind, and nobody else's choice changes" {
  var round = Round(deal_of([:owl, :raccoon, :mouse]))
  round.choose(0, :visit(:red))
  round.choose(2, :visit(:green))
  round.choose(0, :visit(:blue))
  expect [0, 1, 2].map(seat => round.destination(seat)) == [Cupboard.blue, :pink, :green]
}

test "a vote for yourself or for nobody at the table is ignored" {
  var round = Round(deal_of([:owl, :raccoon, :mouse]))
  round.choose(0, :accuse(1))
  round.choose(0, :accuse(0))
  round.choose(1, :accuse(3))
  round.choose(3, :accuse(1))
  expect round.votes == [some(1), none, none]
}
