import ./roles { suggested_cast }

fn deal_for(cast: [Role], count: Size, seed: Int) -> Deal {
  var rng = random.new(seed)
  Deal.shuffled(cast, count, edit rng) else panic("the cast was refused")
}

test "a deal uses the cast's crooks, and keeps an honest role spare" (seed: u32) {
  count = each(min_players..=max_players)
  cast = suggested_cast(count)
  deal = deal_for(cast, count, seed)
  expect deal.hands.size == count
  expect deal.hands.all(hand => cast.has(hand.role))
  expect (deal.holder_of(:fox) is not none) == cast.has(:fox)
  expect cast.has(deal.cover) and not deal.cover.is_crook()
}

test "everyone is tracked by exactly one other player" (seed: u32) {
  count = each(min_players..=max_players)
  deal = deal_for(suggested_cast(count), count, seed)
  for seat, hand in deal.hands {
    expect hand.tracks != seat
    expect deal.hands.count(other => other.tracks == seat) == 1
  }
}

test "each seat is the Raccoon about as often as the others" {
  var times = [0; 4]
  for seed in 0..2000 { times[deal_for(suggested_cast(4), 4, seed).raider()] += 1 }
  expect times.all(count => 440 <= count <= 560)
}

test "an unfair cast or table isn't dealt" {
  var rng = random.new(1)
  expect Deal.shuffled([:raccoon, :owl, :bear], 3, edit rng) is none
  expect Deal.shuffled([:raccoon, :owl, :bear], 2, edit rng) is none
  expect Deal.shuffled(Role.all, 9, edit rng) is none
}
