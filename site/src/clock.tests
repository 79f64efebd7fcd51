// The proofs count ticks. These tests check that a tick is a second of play, whenever in that
// second someone taps or pauses.
import random
import test_tabs { BrowserTab, css, wait }
import ./playing { QuietSpeaker, open_discussion, open_game, open_turn, vote_early }
import ./voice { Speaker }

with test_tabs, Speaker = QuietSpeaker {}

// Plays out `length` in uneven stretches. After each, someone taps, pauses or leaves the page.
fn expect_to_last(
  tab: BrowserTab,
  screen: Str,
  length: Duration,
  tap: Str,
  resume: Str,
  seed: Int,
) {
  var rng = random.new(seed), left = length
  while left > 1ms {
    stretch = min(Duration.from_ms(rng.below(length.ms() / 6)), left - 1ms)
    wait(stretch)
    left -= stretch
    if rng.chance(0.3) {
      tab.click(tap)
      continue
    }

    is_left = rng.chance(0.5)
    if is_left { tab.hide() } else { tab.click("Pause") }
    wait(Duration.from_ms(rng.below(3000)))
    if is_left { tab.show() }
    tab.click(resume)
  }

  expect tab.is_visible(css(screen))
  wait(1ms)
  expect not tab.is_visible(css(screen))
}

test "every turn is open for its time, to the millisecond, however it's interrupted" {
  seed = each(0..4)
  tab = open_game([:owl, :raccoon, :mouse])
  tab.click("Begin the night")
  for seat, name in ["Ada", "Ben", "Cy"] {
    wait(300ms)
    open_turn(tab, name)
    expect_to_last(tab, ".private", 15s, "Red cupboard", "I’m {name}. Carry on", seed * 3 + seat)
  }
}

test "so is the discussion" {
  expect_to_last(open_discussion(), ".discussion", 2m, css("h1"), "Resume", each(0..2))
}

test "a discussion that ends partway through a second doesn't shorten the next prompt's hold" {
  tab = open_discussion()
  wait(700ms)
  if each(true, false) { tab.click("Pause") }
  vote_early(tab)
  wait(1999ms)
  expect tab.is_disabled("I’m Ada")
  wait(1ms)
  expect tab.is_enabled("I’m Ada")
}
