// "Tell us what to say", played through the page.
import test_tabs { BrowserTab, css, open_tab, wait }
import ./playing {
  QuietSpeaker, ask_to_reread, heading, host_game, open_deal, open_turn, play_night, put_off,
  reload_with, skip_discussion, skip_to_ending, sneak, vote,
}
import ./rules/helpers { everyone, round_with_spare }
import ./rules/pantry { Cupboard }
import ./rules/roles { Role }
import ./voice { Speaker }

with test_tabs, Speaker = QuietSpeaker {}

// Plays as far as the first prompt for clues.
fn open_morning(plans: [(Role, Cupboard)], spare: Role, luck: u32 = 0) -> BrowserTab {
  tab = open_deal(round_with_spare(plans, spare, luck: luck).deal, has_scripts: true)
  play_night(tab, plans.map(plan => plan.1.label))
  tab
}

fn page(tab: BrowserTab) -> List<Text> {
  tab.texts(css(".role-card :is(h1, p), .notebook > p, .notebook li"))
}

// Takes a player's turn, and returns its two pages.
fn read_pages(tab: BrowserTab, name: Str) -> (List<Text>, List<Text>) {
  open_turn(tab, name)
  first = page(tab)
  wait(15s)
  second = page(tab)
  wait(15s)
  (first, second)
}

const three_plans: List<(Role, Cupboard)> = [(:raccoon, :yellow), (:owl, :green), (:mouse, :blue)]

const squirrel_alibi: List<Text> = [
  "I was the Squirrel.",
  "9 pm I crept to the yellow cupboard.",
  "I moved the 🧀 cheese to the green cupboard, and the 🍐 pear to the yellow one.",
  "Dawn The 🧀 cheese was gone from the pantry.",
  "Ben’s smudged footprints led to either the green or the purple cupboard.",
]

test "the Raccoon's second page is a fib that blames someone, and an innocent player's is true" {
  tab = open_morning(three_plans, :squirrel)
  (first, second) = read_pages(tab, "Ada")
  expect first == [
    "You’re the Raccoon",
    "Steals a snack. If the cupboard is locked, raids the next one clockwise.",
    "Don’t get caught. Nobody is the Squirrel tonight, so you can say that you are.",
    "Midnight You crept to the yellow cupboard.",
    "You stole the 🧀 cheese from the yellow cupboard.",
    "Dawn The 🧀 cheese was gone from the pantry.",
    "Ben’s smudged footprints led to either the green or the purple cupboard.",
  ]
  expect second[..3]
    == ["What to say", "This is a fib. Tell it with a straight face.", "Blame Ben."]
  expect second[3..] == squirrel_alibi

  _ = read_pages(tab, "Ben")
  expect read_pages(tab, "Cy").1 == [
    "What to say",
    "This is true. Tell it just as it is.",
    "Then listen closely.",
    "I was the Mouse.",
    "3 am I crept to the blue cupboard.",
    "I saw the 🧁 cupcake in the blue cupboard.",
    "Nobody had stood at the blue cupboard earlier.",
    "Dawn The 🧀 cheese was gone from the pantry.",
    "Ada’s smudged footprints led to either the yellow or the blue cupboard.",
  ]
}

fn expect_two_silent_pages(tab: BrowserTab, name: Str) {
  expect tab.has_text(css(".lead"), "{name} has 30 seconds")
  open_turn(tab, name)
  sounds = Speaker.say.calls.size + Speaker.ring.calls.size
  wait(14999ms)
  expect heading(tab).starts_with("You’re the")
  wait(1ms)
  expect heading(tab) == "What to say"
  wait(14999ms)
  expect heading(tab) == "What to say"
  expect Speaker.say.calls.size + Speaker.ring.calls.size == sounds
  wait(1ms)
  expect not tab.is_visible(css(".private"))
}

test "clues and rereads take 30 seconds and turn the page at 15, and the other turns are as ever" {
  tab = open_morning(three_plans, :squirrel)
  for name in ["Ada", "Ben", "Cy"] { expect_two_silent_pages(tab, name) }
  ask_to_reread(tab, "Ada")
  expect_two_silent_pages(tab, "Ada")
  wait(2s)
  skip_discussion(tab)
  open_turn(tab, "Ada")
  expect tab.texts(css(".seconds")) == ["6 s"]
}

test "a pause and a reload come back to the same page" {
  (seconds, left) = each((14, "16 s"), (15, "15 s"), (20, "10 s"))
  tab = open_morning(three_plans, :squirrel)
  _ = read_pages(tab, "Ada")
  open_turn(tab, "Ben")
  wait(1s * seconds)
  before = page(tab)
  tab.click("Pause")
  expect page(tab).is_empty()
  tab.reload()
  wait(1m)
  tab.click("I’m Ben. Carry on")
  expect page(tab) == before and tab.texts(css(".seconds")) == [left]
  expect heading(tab) == if seconds < 15 { "You’re the Owl" } else { "What to say" }
}

test "the Raccoon's clues have the lock, and an alibi that blames the Tortoise doesn't" {
  tab = open_morning([(:raccoon, :red), (:tortoise, :red), (:hound, :blue)], :owl)
  (first, second) = read_pages(tab, "Ada")
  expect first[4..6]
    == ["You found the red cupboard locked.", "You stole the 🧀 cheese from the yellow cupboard."]
  expect second[2..] == [
    "Blame Ben.",
    "I was the Owl.",
    "11 pm I crept to the yellow cupboard.",
    "I saw the 🍓 strawberry in the red cupboard.",
    "I saw the 🧀 cheese in the yellow cupboard.",
    "I saw the 🍐 pear in the green cupboard.",
    "Dawn The 🧀 cheese was gone from the pantry.",
    "Ben’s smudged footprints led to either the yellow or the blue cupboard.",
  ]
}

test "the Fox gets its own true clues, and then the alibi under the Raccoon's name" {
  tab = open_morning(
    [(:raccoon, :purple), (:owl, :green), (:mouse, :green), (:fox, :yellow), (:tortoise, :red)],
    :hound,
  )
  pages = ["Ada", "Ben", "Cy", "Di"].map(name => read_pages(tab, name))
  expect pages[3].0[4]
    == "You moved the 🧀 cheese to the purple cupboard, and the 🍭 lollipop to the yellow one."
  expect pages[3].1[1] == "This is a fib. Back it up, and make up your own story too."
  for (seat, who) in [(0, "I"), (3, "Ada")] {
    expect pages[seat].1[2..] == [
      "Blame Cy.",
      "{who} was the Hound.",
      "4 am {who} crept to the purple cupboard.",
      "{who} saw that the purple cupboard was empty.",
      "Cy was the last to have stood at the purple cupboard.",
      "Dawn The 🧀 cheese was gone from the pantry.",
      "Ben’s smudged footprints led to either the green or the purple cupboard.",
    ]
  }
}

test "a tie is settled once for the game, whatever the rereads, reloads and order of passing" {
  (luck, last_there) = each(
    (u32(0), "Ben was the last to have stood at the yellow cupboard."),
    (u32(1), "Cy was the last to have stood at the blue cupboard."),
  )
  tab = open_morning(three_plans, :hound, luck: luck)
  pages = read_pages(tab, "Ada")
  expect pages.1[2] == "Blame Ben." and pages.1[6] == last_there
  for name in ["Ben", "Cy"] { _ = read_pages(tab, name) }
  tab.reload()
  ask_to_reread(tab, "Ada")
  expect read_pages(tab, "Ada") == pages

  late = open_deal(round_with_spare(three_plans, :hound, luck: luck).deal, has_scripts: true)
  late.click("Begin the night")
  put_off(late, "Ada")
  for (name, pick) in [("Ben", "Green"), ("Cy", "Blue"), ("Ada", "Yellow")] {
    sneak(late, name, pick)
  }

  wait(10s)
  put_off(late, "Ada")
  for name in ["Ben", "Cy"] { _ = read_pages(late, name) }
  expect read_pages(late, "Ada") == pages
}

test "an alibi that loses a clue comes with no warning" {
  plans = [(Role.raccoon, Cupboard.yellow), (:tortoise, :blue), (:hound, :blue)]
  tab = open_morning(plans, :owl, luck: 2)
  open_turn(tab, "Ada")
  wait(15s)
  expect tab.texts(css(".private :is(h1, p)")) == [
    "For Ada only",
    "15 s",
    "What to say",
    "This is a fib. Tell it with a straight face.",
    "Blame Cy.",
    "I was the Owl.",
    "I crept to the blue cupboard.",
    "I saw the 🍩 doughnut in the pink cupboard.",
    "I saw the 🍭 lollipop in the purple cupboard.",
    "I found the blue cupboard locked.",
    "The 🧀 cheese was gone from the pantry.",
    "Ben’s smudged footprints led to either the blue or the pink cupboard.",
  ]
}

// Plays a game of three from its first prompt for clues to its last screen.
fn finish(tab: BrowserTab) {
  for name in ["Ada", "Ben", "Cy"] { expect_two_silent_pages(tab, name) }
  wait(2s)
  tab.click("Start talking")
  vote(tab, ["Ben", "Ada", "Ada"])
  skip_to_ending(tab)
}

test "on the last screen, the Raccoon's card has the theft and, apart from it, the alibi" {
  tab = open_morning(three_plans, :squirrel)
  finish(tab)
  card = ".player:has(.alibi)"
  expect tab.texts(css("{card} h2")) == ["Ada, the Raccoon"]
  expect tab.texts(css("{card} > .clues li")) == [
    "Midnight Ada crept to the yellow cupboard.",
    "Ada stole the 🧀 cheese from the yellow cupboard.",
    "Dawn The 🧀 cheese was gone from the pantry.",
    "Ben’s smudged footprints led to either the green or the purple cupboard.",
  ]
  expect tab.texts(css(".alibi h3")) == ["Made up Ada’s alibi, with Ben as the scapegoat"]
  expect tab.texts(css(".alibi > p, .alibi li")) == squirrel_alibi
}

test "Play again still has two pages, though another tab has switched them off" {
  tab = open_tab("/")
  tab.click("Tell us what to say")
  host_game(tab, everyone[..3])
  play_night(tab, ["Red", "Green", "Blue"])
  finish(tab)

  other = open_tab("/")
  other.click("Tell us what to say")
  tab.click("Play again")
  play_night(tab, ["Red", "Green", "Blue"])
  expect_two_silent_pages(tab, "Ada")
  expect not other.is_checked("Tell us what to say")
}

// The page saved these before it had the switch.
const older_setup =
  `{"names":["Ada","Ben","Cy"],"chosen_cast":null,"pace":"brisk","talk_minutes":2}`

const older_game =
  `{"table":{"names":["Ada","Ben","Cy"],"cast":["owl","raccoon","mouse","rooster"],`
    + `"narrator":{"player_count":3,"pace":"brisk","talk_minutes":2,"stage":{"handoff":"clues"},`
    + `"waiting":[1,2],"seconds_left":2,"talk_seconds_left":120,"is_paused":false,`
    + `"was_talk_paused":false},"stories":[{},{},{}]},`
    + `"round":{"deal":{"hands":[{"role":"owl","wanders_to":"pink","tracks":1,"smudge":2},`
    + `{"role":"raccoon","wanders_to":"pink","tracks":2,"smudge":2},`
    + `{"role":"mouse","wanders_to":"pink","tracks":0,"smudge":2}],"cover":"rooster"},`
    + `"picks":["red","blue",null],"votes":[null,null,null]}}`

test "an older setup and an older game both open with the switch off" {
  tab = open_tab("/")
  tab.store(:local, "setup", older_setup)
  tab.reload()
  expect tab.texts(css(".players .name")) == ["Ada", "Ben", "Cy"]
  expect not tab.is_checked("Tell us what to say")

  // The remembered setup has no say in a game that has begun.
  tab.click("Tell us what to say")
  reload_with(tab, older_game)
  expect tab.has_text(css(".lead"), "Ben has 15 seconds")
  open_turn(tab, "Ben")
  wait(14999ms)
  expect heading(tab) == "You’re the Raccoon"
  wait(1ms)
  expect heading(tab) == "Pass to Cy"
}
