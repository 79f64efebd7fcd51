import test_tabs { BrowserTab, css, open_tab, wait }
import ../playing {
  QuietSpeaker, drawn_pantry, everyone, heading, host_game, open_game, play_night, play_to_reveal,
  read_clues, skip_to_ending, vote,
}
import ../voice { Speaker }

with test_tabs, Speaker = QuietSpeaker {}

test "the household wins when the Raccoon is caught, and the recap checks each story" {
  tab = open_game([:bear, :raccoon, :tortoise], cast: [:tortoise, :owl, :raccoon, :bear, :mouse])
  play_night(tab, ["Yellow", "Red", "Red"])
  _ = read_clues(tab, 3)
  tab.click("Start talking")
  tab.type("Ada’s role", "🐻 Bear")
  tab.type("Ada’s cupboard", "Yellow")
  tab.type("Ben’s role", "🦉 Owl")
  tab.type("Cy’s cupboard", "Blue")
  vote(tab, ["Ben", "Ada", "Ben"])
  skip_to_ending(tab)
  expect heading(tab) == "Ben was caught with the 🧀 cheese!"
  expect tab.count(css(".finale.caught")) == 1
  expect tab.texts(css(".winners")) == ["Ada and Cy win."]
  expect tab.texts(css(".player h2")) == ["Cy, the Tortoise", "Ben, the Raccoon", "Ada, the Bear"]
  expect tab.texts(css(".said")) == [
    "Fibbed Said: blue cupboard",
    "Fibbed Said: Owl",
    "Told the truth Said: Bear, yellow cupboard",
  ]
  expect tab.texts(css(".player .clues li"))[1]
    == "Cy locked the 🍓 strawberry in the red cupboard."
  expect drawn_pantry(tab) == "🍓🔒 🍭 🍐 🍩 - 🧁"
  expect tab.texts(css(".spares")) == ["Nobody was the 🦉 Owl or the 🐭 Mouse."]
}

test "the Fox wins with a Raccoon who gets away" {
  tab = open_game([:fox, :owl, :raccoon, :mouse, :hound])
  play_to_reveal(tab, ["Red", "Red", "Red", "Red", "Red"], ["Ben", "Ada", "Ada", "Ada", "Cy"])
  skip_to_ending(tab)
  expect heading(tab) == "Cy got away with the 🍩 doughnut!"
  expect tab.count(css(".finale.caught")) == 0
  expect tab.texts(css(".winners")) == ["Ada and Cy win."]
  tab.click("Watch the night again")
  expect heading(tab) == "10 pm: Ada was the Fox"
}

test "a win is counted once, and adds to the earlier ones" {
  tab = open_game([:owl, :raccoon, :mouse])
  tab.store(:tab, "scores", `{"wins":{"Ada":2,"Ben":1}}`)
  play_to_reveal(tab, ["Red", "Red", "Red"], ["Ben", "Cy", "Ben"])
  tab.reload()
  tab.hide()
  tab.show()
  skip_to_ending(tab)
  expect tab.texts(css(".wins"))
    == ["⭐ Won · 3 wins tonight", "Lost · 1 win tonight", "⭐ Won · 1 win tonight"]
}

test "a real deal can be played twice, and then the host gets the setup back" {
  tab = open_tab("/")
  host_game(tab, everyone[..3])
  for button in ["Play again", "Change players or roles"] {
    play_to_reveal(tab, ["Red", "Green", "Blue"], ["", "", ""])
    skip_to_ending(tab)
    expect heading(tab).contains("got away with")
    tab.click(button)
  }

  tab.reload()
  expect tab.texts(css(".players .name")) == ["Ada", "Ben", "Cy"]
}

fn finish_by_voting_early(tab: BrowserTab) {
  play_night(tab, ["Red", "Green", "Blue"])
  _ = read_clues(tab, 3)
  for button in ["Start talking", "+1 min"] { tab.click(button) }
  wait(7s)
  for button in ["Vote now", "Start the vote"] { tab.click(button) }
  vote(tab, ["", "", ""])
}

// Plays a game to its discussion, which has to be Ada, Ben and Cy's, with 15-second turns.
fn expect_first_table(tab: BrowserTab, cast: [Text], talk_time: Str) {
  expect tab.texts(css(".cast-list strong")) == cast
  play_night(tab, ["Red", "Green", "Blue"])
  expect tab.texts(css(".queue li")) == ["Ada", "Ben", "Cy"]
  expect tab.has_text(css(".lead"), "Ada has 15 seconds")
  _ = read_clues(tab, 3)
  tab.click("Start talking")
  expect tab.texts(css(".time")) == [talk_time]
}

test "Play again keeps this table, whatever another tab has done to the setup" {
  tab = open_tab("/")
  host_game(tab, everyone[..3])
  finish_by_voting_early(tab)

  other = open_tab("/")
  other.type("Player’s name", "Di")
  for button in ["Add", "Rooster", "45 sec", "10 min"] { other.click(button) }
  remembered = other.stored(:local, "setup")

  tab.reload()
  skip_to_ending(tab)
  tab.click("Play again")
  expect tab.is_visible("Only 3 of these 5 roles are dealt, and you won’t be told which.")
  expect_first_table(tab, ["Tortoise", "Squirrel", "Owl", "Raccoon", "Mouse"], "2:00")
  expect other.texts(css(".players .name")) == ["Ada", "Ben", "Cy", "Di"]
  expect remembered is not none and other.stored(:local, "setup") == remembered
}
