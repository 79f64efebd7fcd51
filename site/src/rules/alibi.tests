import ./clues { Fact }
import ./deal { Deal }
import ./helpers { random_round, round_with_spare }
import ./roles { dawn }
import ./round { Round }

// Every alibi that luck can give. Each player tracks the next, and a smudge is two steps clockwise.
fn alibis(plans: [(Role, Cupboard)], spare: Role) -> List<Alibi> {
  var found = List<Alibi>()
  for luck in 0..12 {
    alibi = alibi_for(Night(round_with_spare(plans, spare, luck: u32(luck))))
    if not found.has(alibi) { found.push(alibi) }
  }

  found
}

fn facts(alibi: Alibi) -> List<Fact> { alibi.lines.map(line => line.fact) }

test "a pretend Squirrel moves the missing snack to where the scapegoat stood" {
  expect alibis([(:raccoon, :yellow), (:owl, :green), (:mouse, :blue)], :squirrel) == [
    Alibi {
      teller: 0,
      role: :squirrel,
      lines: [
        Clue { hour: 1, fact: :went_to(:yellow) },
        Clue { hour: 1, fact: :swapped(:yellow, :cheese, :green, :pear) },
        Clue { hour: dawn, fact: :missing(:cheese) },
        Clue { hour: dawn, fact: :smudged_trail(1, :green, :purple) },
      ],
      scapegoat: 1,
    },
  ]
}

test "an alibi that blames the Tortoise has no lock" {
  found = alibis([(:raccoon, :red), (:tortoise, :red), (:hound, :blue)], :owl)
  expect found.size == 1 and found[0].scapegoat == 1
  expect facts(found[0]) == [
    :went_to(:yellow), :saw(:red, :strawberry), :saw(:yellow, :cheese), :saw(:green, :pear),
    :missing(:cheese), :smudged_trail(1, :yellow, :blue),
  ]
}

test "the Fox keeps its swap, and is neither a witness nor the scapegoat" {
  found = alibis(
    [(:raccoon, :purple), (:owl, :green), (:mouse, :green), (:fox, :yellow), (:tortoise, :red)],
    :hound,
  )
  expect found.size == 1 and found[0].scapegoat == 2
  expect facts(found[0]) == [
    :went_to(:purple), :saw(:purple, none), :last_visitor(:purple, 2),
    :missing(:cheese), :smudged_trail(1, :green, :purple),
  ]
}

test "luck settles a tie between two alibis that lose no clue" {
  found = alibis([(:raccoon, :yellow), (:owl, :green), (:mouse, :blue)], :hound)
  expect found.map(it => it.scapegoat) == [1, 1]
  expect facts(found[0])[..3] == [:went_to(:yellow), :saw(:yellow, none), :last_visitor(:yellow, 1)]
  expect facts(found[1])[..3] == [:went_to(:blue), :saw(:blue, :cupcake), :last_visitor(:blue, 2)]
}

test "when every pretend night loses a clue, the alibi is one of those that lose only one" {
  plans = [(Role.raccoon, Cupboard.yellow), (:tortoise, :blue), (:hound, :blue)]
  found = alibis(plans, :owl)
  expect found.map(it => (facts(it)[0], it.scapegoat))
    == [(:went_to(:yellow), 1), (:went_to(:blue), 1), (:went_to(:blue), 2)]
  expect facts(found[2]).has(:found_locked(:blue))
  night = Night(round_with_spare(plans, :owl))
  expect best_plots(night).all(plot => clues_lost(night, plot) == 1)
}

// A slow model, from the rules in README.md. It deals each pretend night afresh.
fn model_night(real: Night, scapegoat: Seat, visit: Cupboard, raid: Cupboard) -> Night {
  var hands = copy real.round.deal.hands
  for seat, edit hand in hands {
    hand.wanders_to = real.round.destination(seat)
    if hand.role == :raccoon {
      hand.role = real.round.deal.cover
      hand.wanders_to = visit
    }
  }

  hands[scapegoat].role = :raccoon
  hands[scapegoat].wanders_to = raid
  Night(Round(Deal.of(hands, real.role_of(scapegoat)) else panic("the deal isn't fair")))
}

fn model_losses(real: Night, pretend: Night) -> Int {
  var lost = 0
  for witness in real.seats() {
    if real.role_of(witness) is :raccoon | :fox or pretend.role_of(witness) == :raccoon { continue }
    for clue in clues_for(real, witness) {
      if clues_for(pretend, witness).has(clue) { continue }
      if clue.fact is :smudged_trail(tracked, a, b) {
        if pretend.stood_at(tracked) == a or pretend.stood_at(tracked) == b { continue }
      }

      lost += 1
    }
  }

  lost
}

// One alibi for each of the best pretend nights.
fn model_alibis(real: Night) -> List<Alibi> {
  teller = real.round.deal.raider()
  var best = List<Alibi>(), fewest = Int.max_value()
  for scapegoat in real.seats() {
    if real.role_of(scapegoat) is :raccoon | :fox { continue }
    for visit in Cupboard.all {
      for raid in Cupboard.all {
        pretend = model_night(real, scapegoat, visit, raid)
        lost = model_losses(real, pretend)
        if pretend.loot() != real.loot() or lost > fewest { continue }
        if lost < fewest { best.clear() }
        fewest = lost
        lines = clues_for(pretend, teller)
        best.push(Alibi { teller, role: pretend.role_of(teller), lines, scapegoat })
      }
    }
  }

  best
}

fn with_luck(round: Round, luck: u32) -> Night {
  deal = Deal.of(round.deal.hands, round.deal.cover, alibi_luck: luck)
  var lucky = Round(deal else panic("the deal isn't fair"))
  for seat, pick in round.picks {
    if pick is some(cupboard) { lucky.choose(seat, :visit(cupboard)) }
  }

  Night(lucky)
}

test "at any table, luck gives each of the slow model's best nights once, and no other" {
  set_time_limit(2m)
  for seed in 0..150 {
    round = random_round(seed)
    expected = model_alibis(Night(round))
    found = List.filled_by(expected.size, luck => alibi_for(with_luck(round, u32(luck))))
    expect expected.size > 0 and found == expected
  }
}
