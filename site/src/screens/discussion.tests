import test_tabs { BrowserTab, css, wait }
import ../playing { QuietSpeaker, cupboard_under, heading, open_discussion, open_saved, open_turn }
import ../voice { Speaker }

with test_tabs, Speaker = QuietSpeaker {}

fn time_left(tab: BrowserTab) -> Text { tab.texts(css(".time"))[0] }

test "the clock runs down, can be paused and extended, and then starts the vote" {
  tab = open_discussion()
  expect time_left(tab) == "2:00"
  wait(55s)
  tab.click("Pause")
  expect tab.is_focused("Resume")
  wait(10m)
  expect time_left(tab) == "1:05"
  tab.click("+1 min")
  tab.click("Resume")
  wait(124s)
  expect time_left(tab) == "0:01"
  wait(1s)
  expect heading(tab) == "Pass to Ada"
}

test "voting early asks first, and the question goes if the time runs out" {
  tab = open_discussion()
  tab.click("Vote now")
  tab.click("Keep talking")
  expect heading(tab) == "Who raided the pantry?"
  tab.click("Vote now")
  if each(true, false) { tab.click("Start the vote") } else { wait(2m) }
  expect tab.has_text(css(".lead"), "Ada has 6 seconds to cast a secret vote.")
  expect not tab.is_visible("Start the vote")
}

test "the board shows what people say, points out a clash, and survives a reload" {
  tab = open_discussion()
  for name in ["Ada", "Cy"] {
    tab.type("{name}’s role", "🦉 Owl")
    tab.type("{name}’s cupboard", "Green")
  }

  tab.type("Ben’s cupboard", "Pink")
  tab.reload()
  expect tab.texts(css(".story:has(.badge) strong")) == ["Ada", "Cy"]
  expect tab.texts(css("[aria-label='At the green cupboard'] li")) == ["Ada", "Cy"]
  expect tab.texts(css("[aria-label='At the pink cupboard'] li")) == ["Ben"]
  expect cupboard_under(tab, "[aria-label='At the pink cupboard']") == "Pink"
  tab.type("Cy’s role", "Which role?")
  expect tab.count(css(".badge")) == 0
}

test "a player can reread their clues while the clock waits" {
  tab = open_discussion()
  wait(20s)
  tab.click("Show Ada’s clues again")
  tab.click("Never mind")
  tab.click("Show Ben’s clues again")
  open_turn(tab, "Ben")
  expect tab.texts(css(".clues li"))[1] == "You stole the 🧁 cupcake from the blue cupboard."
  wait(17s)
  tab.click("Start talking")
  expect time_left(tab) == "1:40"
}

test "a paused discussion is still paused after a reread is called off" {
  tab = open_discussion()
  for button in ["Pause", "Show Ada’s clues again", "Never mind"] { tab.click(button) }
  wait(3m)
  expect heading(tab) == "Who raided the pantry?" and time_left(tab) == "2:00"
}

test "minutes can be added up to 59:59" {
  tab = open_discussion()
  tab.click("Pause")
  for _ in 0..57 { tab.click("+1 min") }
  expect time_left(tab) == "59:00"
  for _ in 0..2 {
    tab.click("+1 min")
    expect time_left(tab) == "59:59"
  }

  tab.click("Resume")
  wait(1s)
  expect time_left(tab) == "59:58"
}

// The page saved this during Ben's reread.
const older_game =
  `{"table":{"names":["Ada","Ben","Cy"],"cast":["owl","raccoon","mouse","rooster"],`
    + `"narrator":{"player_count":3,"pace":"brisk","talk_minutes":2,"has_scripts":false,`
    + `"stage":{"turn":"reminder"},"waiting":[1],"seconds_left":9,"talk_seconds_left":100,`
    + `"is_paused":true,"was_talk_paused":false,"had_extra_go":[]},"stories":[{},{},{}]},`
    + `"round":{"deal":{"hands":[{"role":"raccoon","wanders_to":"pink","tracks":1,"smudge":2},`
    + `{"role":"owl","wanders_to":"pink","tracks":2,"smudge":2},`
    + `{"role":"mouse","wanders_to":"pink","tracks":0,"smudge":2}],"cover":"rooster",`
    + `"alibi_luck":0},"picks":["purple","green","red"],"votes":[null,null,null]}}`

test "an older save of a reread opens, and is saved again in the same words" {
  tab = open_saved(older_game)
  tab.click("I’m Ben. Carry on")
  expect heading(tab) == "You’re the Owl"
  expect tab.stored(:tab, "game") == older_game.replace(`"is_paused":true`, `"is_paused":false`)
  wait(11s)
  tab.click("Start talking")
  expect time_left(tab) == "1:40"
}
