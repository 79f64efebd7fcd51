// The page's main promises, tried from the table's side of the screen.
import test_tabs { BrowserTab, css, wait }
import ./playing {
  QuietSpeaker, call_up, open_game, play_night, read_clues, skip_to_ending, sneak, vote,
}
import ./rules/helpers { everyone }
import ./rules/roles { Role }
import ./voice { Speaker }

with test_tabs, Speaker = QuietSpeaker {}

// Plays a game up to the reveal, and notes what the table could see and hear in every second of it.
// `tap` is which choice each player makes, or none if they all sit on their hands.
fn public_record(roles: [Role], tap: Int?) -> List<Text> {
  (said_before, rung_before) = (Speaker.say.calls.size, Speaker.ring.calls.size)
  tab = open_game(roles)
  var record = List<Text>()
  while not tab.is_visible("Count the votes") {
    is_private = tab.is_visible(css(".private"))
    said = Speaker.say.calls[said_before..].map(call => Text(call.args.line)).join("|")
    seen = if is_private { "(someone's turn)" } else { tab.screen() }
    record.push("{seen} {said} {Speaker.ring.calls.size - rung_before}")
    if is_private { choose(tab, tap) } else { press_on(tab) }
    wait(1s)
  }

  tab.close()
  record
}

fn choose(tab: BrowserTab, tap: Int?) {
  nth = tap else return
  target = css(".private :is(.shelves, .ballot) button:nth-of-type({nth})[aria-pressed=false]")
  if tab.is_visible(target) { tab.click(target) }
}

fn press_on(tab: BrowserTab) {
  target = css(".announcement .primary:not([disabled])")
  if tab.is_visible(target) { tab.click(target) }
}

test "the table sees and hears the same, second by second, whoever holds which role" {
  set_time_limit(2m)
  expected = public_record([:raccoon, :owl, :tortoise], 1)

  // Three passes of 17, 17 and 8 seconds a player, the night, the morning's hold and the talk.
  expect expected.size == 3 * (17 + 17 + 8) + 10 + 2 + 120
  expect public_record([:tortoise, :raccoon, :owl], 2) == expected
  expect public_record([:bear, :fox, :raccoon], none) == expected
}

// Every player picks the same cupboard whatever the order, and the result is all that they're told.
fn outcome_in_order(order: [Int]) -> (List<List<Text>>, Text) {
  picks = ["Yellow", "Red", "Red", "Yellow"]
  tab = open_game([:bear, :raccoon, :squirrel, :tortoise])
  tab.click("Begin the night")
  for seat in order {
    call_up(tab, everyone[seat])
    sneak(tab, everyone[seat], picks[seat])
  }

  wait(10s)
  clues = read_clues(tab, 4)
  tab.click("Start talking")
  vote(tab, ["Ben", "Ada", "Ben", "Cy"])
  skip_to_ending(tab)
  (clues, tab.screen())
}

test "the order of passing changes neither the clues nor the ending" {
  set_time_limit(2m)
  expected = outcome_in_order([0, 1, 2, 3])
  expect expected.1.contains("Ben was caught with the 🍓 strawberry!")
  expect outcome_in_order([3, 2, 1, 0]) == expected
  expect outcome_in_order([1, 3, 0, 2]) == expected
}

test "random taps, waits and reloads never break a game" {
  set_time_limit(2m)
  tab = open_game([:owl, :raccoon, :mouse])
  play_night(tab, ["Red", "Red", "Blue"])
  for _ in 0..12 {
    tab.run_random_steps(4)
    wait(20s)
  }

  expect tab.count(css("h1")) == 1
}
