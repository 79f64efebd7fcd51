// Another go at a pick or a vote. Ada is the Raccoon, Ben the Owl and Cy the Mouse.
import test_tabs { BrowserTab, css, wait }
import ./playing {
  QuietSpeaker, ask_to_reread, choose, heading, open_game, open_saved, open_turn, play_night,
  put_off, read_clues, skip_discussion, skip_to_ending,
}
import ./voice { Speaker }

with test_tabs, Speaker = QuietSpeaker {}

fn begin_night(has_scripts: Bool = false) -> BrowserTab {
  tab = open_game([:raccoon, :owl, :mouse], has_scripts: has_scripts)
  tab.click("Begin the night")
  tab
}

fn offers(tab: BrowserTab) -> List<Text> { tab.texts(css(".another-go")) }

// Plays a turn that has to last just this long. With no `choice`, the player lets it run out.
fn take_turn(tab: BrowserTab, name: Str, length: Duration, choice: Text? = none) {
  expect heading(tab) == "Pass to {name}"
  open_turn(tab, name)
  if choice is some(button) { choose(tab, button) } else { wait(1s) }
  wait(length - 1001ms)
  expect tab.is_visible(css(".private"))
  wait(1ms)
  expect not tab.is_visible(css(".private"))
}

fn pick(tab: BrowserTab, name: Str, color: Str, is_extra_go: Bool = false) {
  take_turn(tab, name, 15s, choice: "{color} cupboard")
  expect offers(tab) == if is_extra_go { [] } else { ["Another go for {name}"] }
}

// Takes an offer that has just appeared, as soon as that can be done.
fn take_offer(tab: BrowserTab, name: Str) {
  wait(1999ms)
  expect tab.is_disabled("Another go for {name}")
  wait(1ms)
  tab.click("Another go for {name}")
  expect heading(tab) == "Pass to {name}" and tab.is_disabled("I’m {name}")
  expect offers(tab).is_empty()
}

fn clues_after_night(tab: BrowserTab) -> List<Text> {
  expect heading(tab) == "The night passes"
  wait(10s)
  read_clues(tab, 3).map(page => page.join(" "))
}

const lollipop_theft = "You stole the 🍭 lollipop from the purple cupboard."

test "a pick in an extra go counts as if it had been made the first time" {
  tab = begin_night()
  take_turn(tab, "Ada", 15s)
  expect heading(tab) == "Pass to Ben"
  take_offer(tab, "Ada")
  open_turn(tab, "Ada")
  expect heading(tab) == "You’re the Raccoon" and tab.texts(css(".seconds")) == ["15 s"]
  choose(tab, "Purple cupboard")
  wait(14s)
  pick(tab, "Ben", "Green")
  pick(tab, "Cy", "Blue")
  clues = clues_after_night(tab)
  expect clues[0].contains(lollipop_theft)

  in_time = open_game([:raccoon, :owl, :mouse])
  play_night(in_time, ["Purple", "Green", "Blue"])
  expect clues == read_clues(in_time, 3).map(page => page.join(" "))
}

fn night_that_cy_missed() -> BrowserTab {
  tab = begin_night()
  pick(tab, "Ada", "Yellow")
  pick(tab, "Ben", "Green")
  take_turn(tab, "Cy", 15s)
  expect heading(tab) == "The night passes" and offers(tab) == ["Another go for Cy"]
  tab
}

test "an extra go interrupts the night, which then starts again" {
  tab = night_that_cy_missed()
  wait(1999ms)
  expect tab.is_disabled("Another go for Cy")
  wait(each(1ms, 2001ms, 8000ms))
  tab.click("Another go for Cy")
  pick(tab, "Cy", "Yellow", is_extra_go: true)
  expect tab.texts(css(".hour")) == ["8 pm"]
  wait(9999ms)
  expect heading(tab) == "The night passes"
  wait(1ms)
  clues = read_clues(tab, 3)[2].join(" ")
  expect clues.contains("You saw that the yellow cupboard was empty.")
  expect clues.contains("1 player had stood at the yellow cupboard earlier")
}

test "an offer that isn't taken ends with the night" {
  tab = night_that_cy_missed()
  wait(10s)
  expect heading(tab) == "Pass to Ada" and tab.has_text(css(".lead"), "secret clues")
  expect offers(tab).is_empty()
}

fn four_seconds_into_the_night() -> BrowserTab {
  tab = begin_night()
  for (name, color) in [("Ada", "Purple"), ("Ben", "Green"), ("Cy", "Red")] {
    pick(tab, name, color)
  }

  wait(4s)
  tab
}

test "a reload keeps the night's hour and its offer" {
  tab = four_seconds_into_the_night()
  tab.reload()
  expect heading(tab) == "The night passes" and tab.texts(css(".hour")) == ["Midnight"]
  tab.click("Another go for Cy")
  expect heading(tab) == "Pass to Cy"
}

test "the night runs on behind How to play, and the offer ends with it" {
  tab = four_seconds_into_the_night()
  tab.click("How to play")
  wait(6s)
  tab.click("Got it")
  expect heading(tab) == "Pass to Ada" and tab.has_text(css(".lead"), "secret clues")
  expect offers(tab).is_empty()
}

test "a vote in an extra go breaks a tie, unless the votes are counted first" {
  tab = open_game([:raccoon, :owl, :mouse])
  play_night(tab, ["Purple", "Green", "Blue"])
  _ = read_clues(tab, 3)
  skip_discussion(tab)
  take_turn(tab, "Ada", 6s, choice: "Ben")
  take_turn(tab, "Ben", 6s, choice: "Ada")
  take_turn(tab, "Cy", 6s)
  expect heading(tab) == "The votes are in" and offers(tab) == ["Another go for Cy"]
  is_taken = each(true, false)
  if is_taken {
    take_offer(tab, "Cy")
    take_turn(tab, "Cy", 6s, choice: "Ada")
    expect heading(tab) == "The votes are in" and offers(tab).is_empty()
  }

  wait(2s)
  tab.click("Count the votes")
  expect offers(tab).is_empty()
  votes = tab.texts(css(".votes li"))
  expect votes.any(row => row.starts_with(if is_taken { "Ada 2 votes" } else { "Ada 1 vote" }))
  expect votes.any(row => row.starts_with("Ben 1 vote"))
  skip_to_ending(tab)
  expect heading(tab).starts_with(if is_taken { "Ada was caught" } else { "Ada got away" })
}

test "there's one extra go at a pick and one at a vote, and a reload wins no more" {
  tab = begin_night()
  take_turn(tab, "Ada", 15s)
  take_offer(tab, "Ada")
  if each(false, true) { tab.reload() }
  take_turn(tab, "Ada", 15s)
  expect heading(tab) == "Pass to Ben" and offers(tab).is_empty()
  tab.reload()
  expect heading(tab) == "Pass to Ben" and offers(tab).is_empty()
  pick(tab, "Ben", "Green")
  pick(tab, "Cy", "Blue")

  // In this deal, everyone wanders to the pink cupboard.
  expect clues_after_night(tab)[0].contains("You stole the 🍩 doughnut from the pink cupboard.")
  skip_discussion(tab)
  take_turn(tab, "Ada", 6s)
  take_offer(tab, "Ada")
  take_turn(tab, "Ada", 6s)
  expect heading(tab) == "Pass to Ben" and offers(tab).is_empty()
}

fn ada_missed_and_ben_put_off() -> BrowserTab {
  tab = begin_night()
  take_turn(tab, "Ada", 15s)
  put_off(tab, "Ben")
  expect heading(tab) == "Pass to Cy" and offers(tab) == ["Another go for Ada"]
  tab
}

test "an offer outlasts putting off the next player and a reload, and the line keeps its order" {
  tab = ada_missed_and_ben_put_off()
  tab.reload()
  take_offer(tab, "Ada")
  for name in ["Ada", "Cy", "Ben"] { pick(tab, name, "Purple", is_extra_go: name == "Ada") }
  expect heading(tab) == "The night passes"
}

test "an offer is gone once the next turn opens" {
  tab = ada_missed_and_ben_put_off()
  open_turn(tab, "Cy")
  tab.click("Pause")
  expect heading(tab) == "Cy’s turn is paused" and offers(tab).is_empty()
}

test "an extra go can be put off and paused like any other turn" {
  tab = begin_night()
  take_turn(tab, "Ada", 15s)
  take_offer(tab, "Ada")
  put_off(tab, "Ada")
  pick(tab, "Ben", "Green")
  pick(tab, "Cy", "Blue")
  open_turn(tab, "Ada")
  tab.click("Pause")
  wait(1m)
  tab.click("I’m Ada. Carry on")
  choose(tab, "Purple cupboard")
  wait(14s)
  expect clues_after_night(tab)[0].contains(lollipop_theft)
}

test "with Tell us what to say on, an extra go isn't doubled, and clues bring no offer" {
  tab = begin_night(has_scripts: true)
  take_turn(tab, "Ada", 15s)
  take_offer(tab, "Ada")
  pick(tab, "Ada", "Purple", is_extra_go: true)
  pick(tab, "Ben", "Green")

  // Cy hasn't had an extra go, so only the kind of turn keeps an offer from him.
  take_turn(tab, "Cy", 15s)
  wait(10s)
  for name in ["Ada", "Ben", "Cy"] {
    take_turn(tab, name, 30s)
    expect offers(tab).is_empty()
  }

  ask_to_reread(tab, "Cy")
  take_turn(tab, "Cy", 30s)
  expect tab.is_visible("Start talking") and offers(tab).is_empty()
}

// The page saved this before it made offers, just after Ada had let her turn run out.
const older_game =
  `{"table":{"names":["Ada","Ben","Cy"],"cast":["owl","raccoon","mouse","rooster"],`
    + `"narrator":{"player_count":3,"pace":"brisk","talk_minutes":1,"has_scripts":false,`
    + `"stage":{"handoff":"roles"},"waiting":[1,2],"seconds_left":2,"talk_seconds_left":60,`
    + `"is_paused":false,"was_talk_paused":false},"stories":[{},{},{}]},`
    + `"round":{"deal":{"hands":[{"role":"raccoon","wanders_to":"pink","tracks":1,"smudge":2},`
    + `{"role":"owl","wanders_to":"pink","tracks":2,"smudge":2},`
    + `{"role":"mouse","wanders_to":"pink","tracks":0,"smudge":2}],"cover":"rooster",`
    + `"alibi_luck":0},"picks":[null,null,null],"votes":[null,null,null]}}`

test "an older game opens, and makes its first offer after the next turn" {
  tab = open_saved(older_game)
  expect offers(tab).is_empty()
  take_turn(tab, "Ben", 15s)
  take_offer(tab, "Ben")
}

test "an offer that the last version saved can still be taken" {
  saved_offer = `"was_talk_paused":false,"offered_to":0,"had_extra_go":[]`
  tab = open_saved(older_game.replace(`"was_talk_paused":false`, saved_offer))
  take_offer(tab, "Ada")
}

test "an extra go opens with the earlier pick marked, and keeps it" {
  tab = begin_night()
  pick(tab, "Ada", "Purple")
  take_offer(tab, "Ada")
  open_turn(tab, "Ada")
  expect tab.attribute(css("[aria-pressed=true]"), "aria-label") == "Purple cupboard"
  wait(15s)
  expect heading(tab) == "Pass to Ben" and offers(tab).is_empty()
  tab.reload()
  expect heading(tab) == "Pass to Ben" and offers(tab).is_empty()
  pick(tab, "Ben", "Green")
  pick(tab, "Cy", "Red")
  expect clues_after_night(tab)[0].contains(lollipop_theft)
}

test "an extra go opens with the earlier vote marked, and keeps it unless it's changed" {
  tab = open_game([:raccoon, :owl, :mouse])
  play_night(tab, ["Purple", "Green", "Red"])
  _ = read_clues(tab, 3)
  skip_discussion(tab)
  for (name, suspect) in [("Ada", "Ben"), ("Ben", "Ada"), ("Cy", "Ben")] {
    take_turn(tab, name, 6s, choice: suspect)
  }

  take_offer(tab, "Cy")
  open_turn(tab, "Cy")
  expect tab.texts(css("[aria-pressed=true]")) == ["Ben"]
  is_changed = each(true, false)
  if is_changed { choose(tab, "Ada") } else { wait(1s) }
  wait(7s)
  tab.click("Count the votes")
  expect tab.texts(css(".votes li"))[..2]
    == if is_changed {
      ["Ada 2 votes, from Ben and Cy", "Ben 1 vote, from Ada"]
    } else {
      ["Ben 2 votes, from Ada and Cy", "Ada 1 vote, from Ben"]
    }

  skip_to_ending(tab)
  expect heading(tab).starts_with(if is_changed { "Ada was caught" } else { "Ada got away" })
}

// Each second of the prompts that follow Ada's pick and her vote.
fn prompts_after_ada(color: Text?, suspect: Text?) -> List<Text> {
  tab = begin_night()
  take_turn(tab, "Ada", 15s, choice: color)
  after_pick = watch(tab)
  for name in ["Ben", "Cy"] { take_turn(tab, name, 15s, choice: "Green cupboard") }
  _ = clues_after_night(tab)
  skip_discussion(tab)
  take_turn(tab, "Ada", 6s, choice: suspect)
  after_pick + watch(tab)
}

fn watch(tab: BrowserTab) -> List<Text> {
  var looks = List<Text>()
  for _ in 0..4 {
    looks.push(tab.screen())
    wait(1s)
  }

  looks
}

test "the next prompt is the same whether or not Ada chose" {
  looks = prompts_after_ada("Purple cupboard", "Ben")
  expect looks == prompts_after_ada(none, none)
  expect looks.all(look => look.contains("Pass to Ben") and look.contains("[Another go for Ada"))
}
