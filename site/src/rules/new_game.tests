import ./helpers { run_until }
import ./roles { Role }

test "a game gets the host's names, cast and clocks" {
  var rng = random.new(1)
  choices = Setup {
    names: ["Ada", "Ben", "Cy"],
    chosen_cast: [:hound, :owl, :bear],
    pace: :gentle,
    talk_minutes: 6,
  }

  dealt = deal_game(choices, edit rng) else panic("the game wasn't dealt")
  expect dealt.table.names == ["Ada", "Ben", "Cy"]
  expect dealt.table.cast == [Role.owl, :raccoon, :bear, :hound]
  expect dealt.table.narrator.pace == :gentle and dealt.table.narrator.talk_seconds_left == 360
}

test "the roles that are dealt, and the Raccoon's cover, are ones that the table is shown" (
  seed: u32,
) {
  var rng = random.new(seed)
  choices = Setup {
    names: ["Ada", "Ben", "Cy"],
    chosen_cast: [:hound, :badger, :bear],
    pace: :brisk,
  }

  var dealt = deal_game(choices, edit rng) else panic("the game wasn't dealt")
  run_until(edit dealt, :revealed)
  night = dealt.revealed() else panic("the game isn't over")
  deal = night.round.deal
  expect Role.all.filter(role => role == deal.cover or deal.holder_of(role) is not none)
    == dealt.table.cast
}
