test "a game gets the host's names, cast and clocks" {
  var rng = random.new(1)
  choices = Setup {
    names: ["Ada", "Ben", "Cy"],
    chosen_cast: [:hound, :owl, :bear],
    pace: :gentle,
    talk_minutes: 6,
  }

  dealt = choices.deal(edit rng) else panic("the game wasn't dealt")
  expect dealt.table.names == ["Ada", "Ben", "Cy"]
  expect dealt.table.cast == [Role.owl, :raccoon, :bear, :hound]
  expect dealt.table.narrator.pace == :gentle and dealt.table.narrator.talk_seconds_left == 360
}
