import test_tabs { BrowserTab, css, wait }
import ../playing {
  QuietSpeaker, choose, cupboard_under, heading, open_at, open_game, open_saved, open_turn,
  play_night, put_off, read_clues,
}
import ../rules/deal { Deal }
import ../rules/helpers { deal_of }
import ../rules/narrator { Pass }
import ../rules/pantry { Cupboard }
import ../rules/roles { Role }
import ../rules/round { Round }
import ../voice { Speaker }

with test_tabs, Speaker = QuietSpeaker {}

test "each player sees their own role, and only the crooks learn more" {
  tab = open_game([:fox, :owl, :raccoon, :rooster, :bear])
  tab.click("Begin the night")
  var seen = List<Text>()
  for name in ["Ada", "Ben", "Cy"] {
    open_turn(tab, name)
    seen.push("{heading(tab)}. {tab.texts(css(".goal"))[0]}")
    wait(15s)
  }

  expect seen == [
    "You’re the Fox. Cy is the Raccoon. Fib all you like to save them.",
    "You’re the Owl. You’re innocent. Share what you find, and you win if the Raccoon is caught.",
    "You’re the Raccoon. Don’t get caught. Nobody is the Hound tonight, so you can say that you are.",
  ]
}

test "a pick can be changed, and doesn't end the turn early" {
  tab = open_game([:squirrel, :raccoon, :owl])
  tab.click("Begin the night")
  open_turn(tab, "Ada")
  choose(tab, "Red cupboard")
  tab.click("Green cupboard")
  expect tab.is_visible("9 pm: you’ll try to swap the green and blue cupboards’ snacks.")
  expect tab.texts(css(".cupboard:not(.dim)")) == ["Green"]
  expect cupboard_under(tab, "[aria-pressed=true]") == "Green"
  wait(13s)
  expect tab.texts(css(".seconds")) == ["1 s"]
  wait(1s)
  expect heading(tab) == "Pass to Ben"

  // A late tap can't open Ben's turn, and he doesn't see what Ada picked.
  expect tab.is_disabled("I’m Ben") and tab.is_disabled("Come back to Ben later")
  open_turn(tab, "Ben")
  expect tab.count(css("[aria-pressed=true]")) == 0
}

test "the Owl, the Squirrel and the Raccoon each light only the cupboard that they pick" {
  tab = open_game([:owl, :squirrel, :raccoon])
  tab.click("Begin the night")
  var plans = List<Text>()
  for name in ["Ada", "Ben", "Cy"] {
    open_turn(tab, name)
    choose(tab, "Yellow cupboard")
    expect tab.texts(css(".cupboard:not(.dim)")) == ["Yellow"]
    plans += tab.texts(css(".plan strong"))
    wait(14s)
  }

  expect plans == [
    "11 pm: you’ll try to peek along the top shelf from the yellow cupboard.",
    "9 pm: you’ll try to swap the yellow and green cupboards’ snacks.",
    "Midnight: you’ll try to raid the yellow cupboard.",
  ]
}

// A deal to five, in which Ada has this role.
fn deal_with(role: Role) -> Deal {
  others = [Role.raccoon, :tortoise, :owl, :bear, :mouse].filter(it => it != role)
  deal_of([role] + others[..4])
}

// Every element of the pantry, by the attributes that decide how it's drawn.
fn pantry_markup(tab: BrowserTab, selector: Str = ".cabinet") -> List<Text> {
  var lines = ["class", "style", "aria-pressed"].map(it => tab.attribute(css(selector), it) else "")
  for nth in 1..=tab.count(css("{selector} > *")) {
    lines += pantry_markup(tab, "{selector} > :nth-child({nth})")
  }

  lines
}

test "whichever cupboard is picked, the pantry looks the same for every role" {
  set_time_limit(2m)
  pick = Cupboard.all[each(0..Cupboard.all.size)]
  var pantries = Set<List<Text>>()
  for role in Role.all {
    var round = Round(deal_with(role))
    round.choose(0, :visit(pick))
    tab = open_at(:turn(:roles), round: round)
    tab.click("I’m Ada. Carry on")
    expect tab.texts(css(".cupboard:not(.dim)")) == [pick.label]
    pantries.add(pantry_markup(tab))
    tab.close()
  }

  expect pantries.size == 1
}

test "an interrupted turn is covered, and goes on from where it stopped" {
  tab = open_game([:owl, :raccoon, :mouse])
  tab.click("Begin the night")
  open_turn(tab, "Ada")
  choose(tab, "Blue cupboard")
  wait(4s)
  match each("pause", "reload", "hide") {
    "pause" => tab.click("Pause")
    "reload" => tab.reload()
    else => {
      tab.hide()
      tab.show()
    }
  }

  wait(1m)
  expect heading(tab) == "Ada’s turn is paused" and not tab.screen().contains("Owl")
  tab.click("I’m Ada. Carry on")
  expect tab.is_visible("11 pm: you’ll try to peek along the bottom shelf from the blue cupboard.")
  expect tab.texts(css(".seconds")) == ["10 s"]
}

test "pausing just before each second is up doesn't make a turn last for ever" {
  tab = open_game([:owl, :raccoon, :mouse])
  tab.click("Begin the night")
  open_turn(tab, "Ada")
  for _ in 0..10 {
    wait(900ms)
    tab.click("Pause")
    tab.click("I’m Ada. Carry on")
  }

  expect tab.texts(css(".seconds")) == ["6 s"]
}

// An ordinary reload hides the page first, which pauses the turn before it's saved. A crash
// doesn't.
test "a turn that was saved while it was open comes back covered" {
  tab = open_at(:handoff(Pass.all[each(0..Pass.all.size)]))
  open_turn(tab, "Ada")
  restored = open_saved(tab.stored(:tab, "game"))
  expect heading(restored) == "Ada’s turn is paused"
  restored.click("I’m Ada. Carry on")
  expect heading(restored) == heading(tab)
}

test "a player who has stepped out gets their turn last" {
  tab = open_game([:owl, :raccoon, :mouse])
  tab.click("Begin the night")
  put_off(tab, "Ada")
  for name in ["Ben", "Cy"] {
    open_turn(tab, name)
    wait(15s)
  }

  expect tab.texts(css(".queue li")) == ["Ada", "✓ Ben", "✓ Cy"]
  expect not tab.is_visible("Come back to Ada later")
  open_turn(tab, "Ada")
  expect heading(tab) == "You’re the Owl"
}

test "everyone reads their own clues, as worked out by hand" {
  tab = open_game([:hound, :raccoon, :squirrel, :tortoise, :owl])
  play_night(tab, ["Yellow", "Red", "Yellow", "Red", "Green"])
  pages = read_clues(tab, 5)
  expect pages[0] == [
    "4 am You crept to the yellow cupboard.",
    "You saw that the yellow cupboard was empty.",
    "Ben was the last to have stood at the yellow cupboard.",
    "Dawn The 🍐 pear was gone from the pantry.",
    "Ben’s smudged footprints led to either the yellow or the blue cupboard.",
  ]
  expect pages[1][..3] == [
    "Midnight You crept to the red cupboard.",
    "You found the red cupboard locked.",
    "You stole the 🍐 pear from the yellow cupboard.",
  ]
  expect pages[2][1]
    == "You moved the 🧀 cheese to the green cupboard, and the 🍐 pear to the yellow one."
  expect pages[3][1] == "You locked the 🍓 strawberry in the red cupboard."
  expect pages[3][4] == "1 player came to the red cupboard after it was locked."
  expect pages[4][1..4] == [
    "You found the red cupboard locked.",
    "You saw the 🍐 pear in the yellow cupboard.",
    "You saw the 🧀 cheese in the green cupboard.",
  ]
}

test "a Badger, a Mouse and a Hound who find a lock learn nothing of visitors, as their cards warn" {
  tab = open_game([:tortoise, :badger, :mouse, :hound, :raccoon])
  listed = tab.texts(css(".cast-list small"))
  play_night(tab, ["Red", "Red", "Red", "Red", "Blue"])
  open_turn(tab, "Ada")
  expect tab.is_visible("3 players came to the red cupboard after it was locked.")
  wait(15s)
  for name in ["Ben", "Cy", "Di"] {
    open_turn(tab, name)
    clues = tab.texts(css(".clues p"))
    expect clues[..3] == [
      "You crept to the red cupboard.",
      "You found the red cupboard locked.",
      "The 🧁 cupcake was gone from the pantry.",
    ]
    expect clues.size == 4 and clues[3].contains("footprints")
    card = tab.texts(css(".power"))[0]
    expect card.contains("unless") and card.contains("locked") and listed.has(card)
    wait(15s)
  }

  tab.click("How to play")
  expect tab.has_text(
    css("dialog"),
    "A Badger, Mouse or Hound who finds the cupboard locked learns nothing of its visitors.",
  )
}

test "a ballot lists the other players, and doesn't show an earlier vote" {
  tab = open_game([:owl, :raccoon, :mouse])
  play_night(tab, ["Red", "Red", "Red"])
  _ = read_clues(tab, 3)
  tab.click("Start talking")
  wait(2m)
  open_turn(tab, "Ada")
  choose(tab, "Ben")
  tab.click("Cy")
  expect tab.is_visible("You’re voting for Cy.")
  wait(5s)
  open_turn(tab, "Ben")
  expect tab.texts(css(".ballot button")) == ["Ada", "Cy"]
  expect tab.is_visible("Tap a name.")
}

test "the night strikes every hour, even those in which nobody wakes" {
  tab = open_game([:owl, :raccoon, :mouse])
  tab.click("Begin the night")
  for name in ["Ada", "Ben", "Cy"] {
    open_turn(tab, name)
    wait(15s)
  }

  var hours = List<Text>()
  while heading(tab) == "The night passes" {
    hours += tab.texts(css(".sky .hour"))
    wait(1s)
  }

  expect hours.join(", ") == "8 pm, 9 pm, 10 pm, 11 pm, Midnight, 1 am, 2 am, 3 am, 4 am, 5 am"
}

test "a second tap that comes with the one that opened a turn picks nothing" {
  tab = open_at(:handoff(:roles))
  open_turn(tab, "Ada")
  wait(200ms)
  tab.click("Purple cupboard")
  expect tab.is_visible("Tap a cupboard to sneak to.")
  wait(300ms)
  tab.click("Red cupboard")
  wait(14499ms)
  expect cupboard_under(tab, "[aria-pressed=true]") == "Red"
  wait(1ms)
  expect heading(tab) == "Pass to Ben"
}

test "nor does one change a vote when the ballot is uncovered" {
  tab = open_at(:handoff(:ballots))
  open_turn(tab, "Ada")
  wait(1s)
  for button in ["Ben", "Pause", "I’m Ada. Carry on"] { tab.click(button) }
  wait(200ms)
  tab.click("Cy")
  wait(4800ms)
  for name in ["Ben", "Cy"] {
    open_turn(tab, name)
    wait(6s)
  }

  wait(2s)
  tab.click("Count the votes")
  expect tab.texts(css(".votes li")) == ["Ben 1 vote, from Ada", "Ada 0 votes", "Cy 0 votes"]
}

type Input = mouse | finger | enter | space

fn choose_by(tab: BrowserTab, input: Input, button: Str) {
  match input {
    :mouse => tab.click(button)
    :finger => tab.tap(button)
    :enter | :space => tab.press_in(button, input.name)
  }
}

fn expect_to_take_no_choice_for_half_a_second(tab: BrowserTab, input: Input, button: Str) {
  for delay in [0ms, 200ms, 299ms] {
    wait(delay)
    saved = tab.stored(:tab, "game")
    choose_by(tab, input, button)
    expect tab.stored(:tab, "game") == saved
  }

  wait(1ms)
  choose_by(tab, input, button)
  expect tab.attribute(button, "aria-pressed") == "true"
}

test "however a turn opens or is uncovered, it takes a choice after half a second and no sooner" {
  set_time_limit(2m)
  (pass, buttons) =
    each((Pass.roles, ["Purple cupboard", "Red cupboard"]), (Pass.ballots, ["Cy", "Ben"]))
  input = Input.all[each(0..Input.all.size)]
  tab = open_at(:handoff(pass))
  open_turn(tab, "Ada")
  expect_to_take_no_choice_for_half_a_second(tab, input, buttons[0])
  for at, cover in ["pause", "reload", "hide", "pause twice"] {
    match cover {
      "reload" => tab.reload()
      "hide" => {
        tab.hide()
        tab.show()
      }
      else => tab.click("Pause")
    }

    // Pause works at once, and neither the time before it nor the time in it counts.
    if cover == "pause twice" {
      tab.click("I’m Ada. Carry on")
      wait(400ms)
      tab.click("Pause")
    }

    wait(1s)
    tab.click("I’m Ada. Carry on")
    expect_to_take_no_choice_for_half_a_second(tab, input, buttons[(at + 1) % 2])
  }
}
