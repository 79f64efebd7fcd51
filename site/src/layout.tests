import test_tabs { BrowserTab, css, open_tab, wait }
import ./playing { QuietSpeaker, open_game, open_turn, play_night }
import ./voice { Speaker }

with test_tabs, Speaker = QuietSpeaker {}

// This is about what a small phone has left once the browser has drawn its own bars.
const phone_width = 360
const phone_height = 560

fn is_narrow_enough(tab: BrowserTab) -> Bool { not tab.overflows_horizontally(css("html")) }

test "the setup fits a phone's width" {
  tab = open_tab("/")
  tab.resize(phone_width, phone_height)
  tab.type("Player’s name", "WWWWWWWWWWWWWW")
  tab.click("Add")
  expect is_narrow_enough(tab)
}

test "with eight long names, no private turn scrolls on a phone, and no screen is too wide" {
  set_time_limit(3m)
  names = List.filled_by(8, seat => "Grandma Mabel{seat}")
  tab = open_game(
    [:owl, :fox, :raccoon, :tortoise, :hound, :mouse, :squirrel, :badger],
    names: names,
  )
  tab.resize(phone_width, phone_height)
  tab.click("Begin the night")
  for pass in ["roles", "clues", "ballots"] {
    for name in names {
      expect is_narrow_enough(tab)
      open_turn(tab, name)
      if pass == "roles" { tab.click("Purple cupboard") }
      expect tab.bounding_box(css(".app")).height <= F64(phone_height)
      wait(if pass == "ballots" { 6s } else { 15s })
    }

    wait(10s)
    if pass == "clues" {
      tab.click("Start talking")
      expect is_narrow_enough(tab)
      tab.click("Vote now")
      tab.click("Start the vote")
    }
  }

  tab.click("Count the votes")
  while tab.is_visible(css("nav .primary")) {
    tab.click(css("nav .primary"))
    expect is_narrow_enough(tab)
  }
}

// In the game above, the Tortoise's lock cuts most of the clues short. Here nothing is in the way.
test "a swap or a full peek doesn't scroll on a phone either, which would give its role away" {
  set_time_limit(3m)
  names = List.filled_by(7, seat => "Grandma Mabel{seat}")
  tab = open_game([:fox, :owl, :raccoon, :bear, :hound, :mouse, :rooster], names: names)
  tab.resize(phone_width, phone_height)
  tab.click("Begin the night")
  for pass in ["roles", "clues"] {
    for name in names {
      open_turn(tab, name)
      if pass == "roles" { tab.click("Yellow cupboard") }
      expect tab.bounding_box(css(".app")).height <= F64(phone_height)
      wait(15s)
    }

    wait(10s)
  }
}

test "on a phone that's held sideways, the Raccoon doesn't have to scroll where the Rooster doesn't" {
  tab = open_game([:rooster, :raccoon, :tortoise])
  tab.resize(667, 331)
  play_night(tab, ["Red", "Red", "Red"])
  for name in ["Ada", "Ben"] {
    open_turn(tab, name)
    expect tab.bounding_box(css(".app")).height <= 331.0
    wait(15s)
  }
}
