import test_tabs { wait }
import ./playing {
  QuietSpeaker, choose, open_discussion, open_game, open_small_game, open_turn, play_to_reveal,
}

with test_tabs, Speaker = QuietSpeaker {}

fn lines_said() -> List<Text> {
  Speaker.say.calls.map(call => Text(call.args.line)).filter(line => not line.is_empty())
}

test "the prompts are read aloud, and a private turn is silent" {
  tab = open_game([:owl, :raccoon, :mouse])
  tab.click("Begin the night")
  open_turn(tab, "Ada")
  choose(tab, "Red cupboard")
  wait(13s)
  expect lines_said()[1..] == [
    "Pass to Ada. Everyone else, look away. Ada has 15 seconds to learn a secret role and pick a cupboard.",
  ]
  rings = Speaker.ring.calls.size
  wait(1s)
  expect Speaker.ring.calls.size == rings + 1
}

test "the night is read aloud without its emoji" {
  tab = open_game([:mouse, :raccoon, :hound])
  play_to_reveal(tab, ["Red", "Green", "Red"], ["Ben", "Ada", "Ben"])
  expect lines_said().has("30 seconds left.")
  tab.click("What really happened?")
  expect lines_said().last()
    == "Midnight: Ben was the Raccoon. The clock struck twelve, and a tummy rumbled. "
      + "Ben crept to the green cupboard. Ben stole the pear from the green cupboard."
}

test "the sound stays off once it's turned off" {
  tab = open_game([:owl, :raccoon, :mouse])
  tab.click("Sound on")
  expect Speaker.say.calls.last()?.args.line == ""
  heard = (lines_said().size, Speaker.ring.calls.size)
  tab.reload()
  tab.click("Begin the night")
  expect tab.is_visible("Sound off")
  expect (lines_said().size, Speaker.ring.calls.size) == heard
}

test "a pause is announced with no bell" {
  tab = open_small_game()
  tab.click("Begin the night")
  open_turn(tab, "Ada")
  rings = Speaker.ring.calls.size
  tab.click("Pause")
  expect Speaker.ring.calls.size == rings
  expect lines_said().last()
    == "Ada’s turn is paused. The secret is covered, and the clock has stopped."
}

// Waits for the warning, which has to come with the bell, after just this long.
fn expect_warning_after(time: Duration) {
  (rings, lines) = (Speaker.ring.calls.size, lines_said().size)
  wait(time - 1ms)
  expect (Speaker.ring.calls.size, lines_said().size) == (rings, lines)
  wait(1ms)
  expect Speaker.ring.calls.size == rings + 1 and lines_said()[lines..] == ["30 seconds left."]
}

test "the discussion's warning comes each time that 30 seconds are left" {
  tab = open_discussion()
  expect_warning_after(90s)
  wait(2s)
  tab.click("+1 min")
  expect_warning_after(58s)
}
