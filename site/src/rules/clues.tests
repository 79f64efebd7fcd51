import ./helpers { deal_of, round_of }

// In these rounds, each player tracks the next, and a smudge leads two cupboards clockwise.
fn facts(plans: [(Role, Cupboard)], seat: Seat) -> List<Fact> {
  clues_for(Night(round_of(plans)), seat).map(clue => clue.fact)
}

test "the Owl sees a shelf after the Squirrel's swap and before the raid" {
  plans = [(Role.owl, Cupboard.red), (:raccoon, :red), (:squirrel, :red), (:tortoise, :green)]
  expect clues_for(Night(round_of(plans)), 0) == [
    Clue { hour: 3, fact: :went_to(:red) },
    Clue { hour: 3, fact: :saw(:red, :cheese) },
    Clue { hour: 3, fact: :saw(:yellow, :strawberry) },
    Clue { hour: 3, fact: :found_locked(:green) },
    Clue { hour: dawn, fact: :missing(:cheese) },
    Clue { hour: dawn, fact: :smudged_trail(1, :red, :green) },
  ]
}

test "a lock turns away the Raccoon and the Squirrel, and the Tortoise counts who came to it" {
  plans = [(Role.tortoise, Cupboard.blue), (:raccoon, :blue), (:squirrel, :green)]
  expect facts(plans, 0) == [
    :went_to(:blue), :locked_away(:blue, :cupcake),
    :missing(:lollipop), :smudged_trail(1, :red, :purple), :later_visitors(:blue, 1),
  ]
  expect facts(plans, 1)[..3] == [:went_to(:blue), :found_locked(:blue), :stole(:purple, :lollipop)]
  expect facts(plans, 2)[1] == :found_locked(:blue)
}

test "the Mouse counts earlier visitors, and the Hound names the last" {
  plans = [(Role.hound, Cupboard.red), (:mouse, :red), (:bear, :red), (:raccoon, :red)]
  expect facts(plans, 2)[1] == :swapped(:red, none, :pink, :doughnut)
  expect facts(plans, 1)[1..3] == [:saw(:red, :doughnut), :earlier_visitors(:red, 2)]
  expect facts(plans, 0)[1..3] == [:saw(:red, :doughnut), :last_visitor(:red, 1)]
}

test "the Hound doesn't smell someone who comes later, and the Rooster's trail is clear" {
  plans = [(Role.hound, Cupboard.red), (:rooster, :red), (:raccoon, :blue)]
  expect facts(plans, 0)[2] == :last_visitor(:red, none)
  expect facts(plans, 1).last() == Fact.clear_trail(2, :blue)
}

test "a locked cupboard tells the Badger, the Mouse and the Hound nothing else" {
  plans = [
    (Role.badger, Cupboard.red),
    (:mouse, :red),
    (:hound, :red),
    (:tortoise, :red),
    (:raccoon, :blue),
  ]
  found = facts(plans, each(0..3))
  expect found.size == 4 and found[1] == :found_locked(:red)
}

test "only the crooks get a whisper" {
  deal = deal_of([:fox, :owl, :raccoon, :rooster])
  expect whisper_to(deal, 0) == Whisper.raccoon_is(2)
  expect whisper_to(deal, 1) is none
  expect whisper_to(deal, 2) == Whisper.nobody_is(:hound)
}
