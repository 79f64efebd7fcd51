// What the rest of the table sees and hears, which mustn't depend on who holds which role, or on
// what or whether they chose.
import test_tabs { BrowserTab, css, open_tab, wait }
import ./playing { QuietSpeaker, host_game, open_game }
import ./rules/helpers { everyone }
import ./rules/narrator { Pass }
import ./rules/roles { Role }
import ./voice { Speaker }

with test_tabs, Speaker = QuietSpeaker {}

const one_deal: List<Role> = [:raccoon, :owl, :tortoise, :fox, :rooster, :bear]
const another_deal: List<Role> = [:hound, :squirrel, :raccoon, :mouse, :badger, :owl]

test "the two deals have every role, and give each player a different kind of deed" {
  expect Role.all.all(role => one_deal.has(role) or another_deal.has(role))
  for seat, role in one_deal { expect role.deed != another_deal[seat].deed }
}

// In the first deal, the Tortoise's lock stops the Raccoon, the Fox and the Rooster.
const clashing_picks: List<Text> = ["Red", "Green", "Red", "Pink", "Red", "Yellow"]

// In the second, nothing stops the swap or the raid, and the Mouse and the Hound find visitors.
const smooth_picks: List<Text> = ["Blue", "Green", "Blue", "Blue", "Purple", "Pink"]

// Someone who watches a whole game, and looks away only from a private turn.
type Onlooker {
  tab: BrowserTab,
  names: List<Text>,
  clue_seconds: Int,
  lines_heard: Size,
  rings_heard: Size,
  record: List<Text> = [],
}

// What has been said and rung since this was last asked.
fn Onlooker.listen(edit self) -> Text {
  (lines, rings) = (Speaker.say.calls.size, Speaker.ring.calls.size)
  var sounds = "🔔".repeat(rings - @rings_heard)
  for at in @lines_heard..lines { sounds.add("“{Speaker.say.calls[at].args.line}”") }
  @lines_heard = lines
  @rings_heard = rings
  sounds
}

fn Onlooker.is_shut_out(self) -> Bool { @tab.is_visible(css(".private")) }

fn Onlooker.look(edit self) {
  sounds = @listen()
  if @is_shut_out() {
    expect sounds == ""
    @record.push("(someone's turn)")
  } else {
    @record.push("{@tab.screen()} {sounds}")
  }
}

// Even from behind the device, a change of background would show on the player's face.
fn Onlooker.notice_glow(edit self) {
  for part in [".app", "main"] {
    for name in ["class", "style"] { @record.push(@tab.attribute(css(part), name) else "") }
  }
}

fn Onlooker.watch(edit self, seconds: Int) {
  for _ in 0..seconds {
    wait(1s)
    @look()
  }
}

fn Onlooker.press(edit self, button: Str) {
  @tab.click(button)
  @look()
}

// Presses a button that has just appeared, as soon as its two seconds are up.
fn Onlooker.press_after_hold(edit self, button: Str) {
  @watch(1)
  expect @tab.is_disabled(button)
  @watch(1)
  @press(button)
}

type Interruption = pause | reload | leave_page

// Stops the clock for a second, and starts it again with this button.
fn Onlooker.interrupt(edit self, how: Interruption, button: Str) {
  match how {
    :pause => @tab.click("Pause")
    :reload => @tab.reload()
    :leave_page => @tab.hide()
  }

  @look()
  expect not @is_shut_out()
  @watch(1)
  if how == :leave_page { @tab.show() }
  @press(button)
}

// At a restless table, every turn is put off once, and then interrupted in every way. At a slow
// one, every pick and vote takes another go, and a player taps in either turn or both.
type Manner = calm | restless | slow

// `choice` is what the player taps, if anything.
fn Onlooker.watch_turn(edit self, manner: Manner, name: Str, seconds: Int, choice: Text?) {
  @press_after_hold("I’m {name}")
  @watch(1)
  if choice is some(button) { @tab.click(button) }
  @look()
  @notice_glow()
  var seconds_left = seconds - 1
  if manner == :restless {
    for how in Interruption.all {
      @interrupt(how, "I’m {name}. Carry on")
      @watch(1)
      seconds_left -= 1
    }
  }

  // The turn lasts its time to the millisecond.
  @watch(seconds_left - 1)
  wait(999ms)
  @look()
  @notice_glow()
  expect @is_shut_out()
  wait(1ms)
  @look()
  expect not @is_shut_out()
}

fn Onlooker.watch_pass(edit self, manner: Manner, pass: Pass, choices: [Text]) {
  names = copy @names
  if manner == :restless {
    for name in names { @press_after_hold("Come back to {name} later") }
  }

  seconds = if pass == :ballots { 6 } else if pass == :clues { @clue_seconds } else { 15 }
  for seat, name in names {
    if manner == :slow and pass != :clues {
      @watch_turn(manner, name, seconds, if seat % 3 == 0 { none } else { choices.get(seat) })
      @press_after_hold("Another go for {name}")
    }

    is_content = manner == :slow and seat % 3 == 1
    @watch_turn(manner, name, seconds, if is_content { none } else { choices.get(seat) })
  }
}

// Everyone rereads their clues. A restless table also fills in the board, and votes early.
fn Onlooker.watch_discussion(edit self, manner: Manner) {
  names = copy @names
  @press_after_hold("Start talking")
  for name in names {
    if manner == :restless {
      @tab.type("{name}’s role", "🦉 Owl")
      @tab.type("{name}’s cupboard", "Red")
      @press("Show {name}’s clues again")
      @press("Never mind")
    }

    @watch(1)
    @press("Show {name}’s clues again")
    @watch_turn(manner, name, @clue_seconds, none)
    @press_after_hold("Start talking")
  }

  if manner != :restless { return @watch(120 - names.size) }
  for how in Interruption.all { @interrupt(how, "Resume") }
  for button in ["+1 min", "Vote now", "Start the vote"] { @press(button) }
}

// Plays from the opening up to the reveal, and returns all that the table saw and heard. If there
// are no picks or no votes, the players sit on their hands.
fn public_record(
  tab: BrowserTab,
  player_count: Size,
  manner: Manner,
  has_scripts: Bool,
  picks: [Text],
  votes: [Text],
) -> List<Text> {
  var onlooker = Onlooker {
    tab,
    names: everyone[..player_count],
    clue_seconds: if has_scripts { 30 } else { 15 },
    lines_heard: Speaker.say.calls.size,
    rings_heard: Speaker.ring.calls.size,
  }

  // This has the opening read out again, now that someone is listening.
  tab.reload()
  onlooker.watch(1)
  onlooker.press("Begin the night")
  onlooker.watch_pass(manner, :roles, picks.map(pick => "{pick} cupboard"))
  onlooker.watch(10)
  onlooker.watch_pass(manner, :clues, [])
  onlooker.watch_discussion(manner)
  onlooker.watch_pass(manner, :ballots, votes)
  onlooker.watch(3)
  expect tab.is_enabled("Count the votes") and tab.browser_messages().is_empty()
  tab.close()
  onlooker.record
}

// The page's own shuffle, from a cast of all ten roles.
fn hosted_game(has_scripts: Bool) -> BrowserTab {
  tab = open_tab("/")
  if has_scripts { tab.click("Tell us what to say") }
  for role in [Role.fox, :badger, :bear, :hound, :rooster] { tab.click(role.title) }
  host_game(tab, everyone[..6])
  tab
}

// This compares a look at a time, so that a failure shows the moment that differs.
fn expect_alike(record: [Text], expected: [Text]) {
  expect record.size == expected.size
  for at, look in record { expect look == expected[at] }
}

fn expect_no_deal_to_stand_out(manner: Manner, has_scripts: Bool = false) {
  catching: List<Text> = ["Ben", "Ada", "Ada", "Ada", "Ada", "Ada"]
  tying: List<Text> = ["Cy", "Cy", "Ada", "Ada", "Flo", "Eve"]
  one = open_game(one_deal, has_scripts: has_scripts)
  expected = public_record(one, 6, manner, has_scripts, clashing_picks, catching)
  expect expected.any(look => look.contains("🔔“Pass to Flo. Everyone else, look away."))
  expect expected.any(look => look.contains("[Another go for Flo]"))
  another = open_game(another_deal, has_scripts: has_scripts)
  expect_alike(public_record(another, 6, manner, has_scripts, smooth_picks, tying), expected)
  expect_alike(public_record(hosted_game(has_scripts), 6, manner, has_scripts, [], []), expected)
}

test "a calm table sees and hears the same, whoever holds which role" {
  set_time_limit(5m)
  expect_no_deal_to_stand_out(:calm)
}

test "so does one that puts off, pauses, reloads and leaves every turn" {
  set_time_limit(5m)
  expect_no_deal_to_stand_out(:restless)
}

test "so does one where every pick and vote takes another go" {
  set_time_limit(5m)
  expect_no_deal_to_stand_out(:slow)
}

test "and so does a calm or a restless table when it's told what to say" {
  set_time_limit(10m)
  expect_no_deal_to_stand_out(each(Manner.calm, Manner.restless), has_scripts: true)
}

fn record_of_three(roles: [Role], picks: [Text], votes: [Text]) -> List<Text> {
  public_record(open_game(roles), 3, :calm, false, picks, votes)
}

test "and so does the smallest table" {
  set_time_limit(2m)
  (all_red, all_yellow) = (List.filled(3, Text("Red")), List.filled(3, Text("Yellow")))
  expected = record_of_three([:raccoon, :owl, :tortoise], all_red, ["Ben", "Ada", "Ada"])
  expect_alike(
    record_of_three([:tortoise, :raccoon, :owl], all_yellow, ["Cy", "Cy", "Ben"]),
    expected,
  )
  expect_alike(record_of_three([:bear, :fox, :raccoon], [], []), expected)
}
