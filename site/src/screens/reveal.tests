import test_tabs { BrowserTab, css, wait }
import ../playing {
  QuietSpeaker, cupboard_under, drawn_pantry, heading, open_game, open_small_game, play_to_reveal,
  skip_to_ending,
}
import ../voice { Speaker }

with test_tabs, Speaker = QuietSpeaker {}

// Ada is the Bear, Ben the Raccoon, Cy the Squirrel and Di the Tortoise.
fn finished_game(suspects: [Str]) -> BrowserTab {
  tab = open_game([:bear, :raccoon, :squirrel, :tortoise])
  play_to_reveal(tab, ["Purple", "Red", "Yellow", "Red"], suspects)
  tab
}

test "the votes are counted, with the most first" {
  tab = finished_game(["Cy", "Cy", "Ben", ""])
  expect heading(tab) == "The house accuses Cy"
  expect tab.texts(css(".votes li"))
    == ["Cy 2 votes, from Ada and Ben", "Ben 1 vote, from Cy", "Ada 0 votes", "Di 0 votes"]
  expect tab.attribute(css(".accused .bar"), "style") == "width: 50%;"
  expect tab.is_visible("Di didn’t vote.")
}

test "a tie or an empty ballot box accuses nobody" {
  expect heading(finished_game(["Ben", "Ada", "Ben", "Ada"])) == "It’s a tie, so nobody is accused"
  expect heading(finished_game(["", "", "", ""])) == "Nobody voted"
}

test "the night is retold in order, and the pantry changes to match" {
  tab = finished_game(["Ben", "Ada", "Ben", "Ben"])
  tab.click("What really happened?")
  expect drawn_pantry(tab) == "🍓 🧀 🍐 🍩 🍭 🧁"
  var told = List<Text>()
  for step in 0..4 {
    if step > 0 { tab.click("And then?") }
    wait(1s)
    told.push("{heading(tab)} | {drawn_pantry(tab)}")
  }

  expect told == [
    "8 pm: Di was the Tortoise | 🍓🔒 🧀 🍐 🍩 🍭 🧁",
    "9 pm: Cy was the Squirrel | 🍓🔒 🍐 🧀 🍩 🍭 🧁",
    "Midnight: Ben was the Raccoon | 🍓🔒 - 🧀 🍩 🍭 🧁",
    "2 am: Ada was the Bear | 🍓🔒 🍭 🧀 🍩 - 🧁",
  ]

  expect cupboard_under(tab, ".actor") == "Purple"
  expect tab.attribute(css(".picture"), "aria-label")
    == "Red: strawberry, locked. Yellow: lollipop. Green: cheese. Blue: cupcake. Purple: empty. "
      + "Pink: doughnut"

  tab.click("Back")
  expect cupboard_under(tab, ".actor") == "Yellow"
  expect drawn_pantry(tab) == "🍓🔒 🍐 🧀 🍩 🍭 🧁"
  expect tab.texts(css(".timeline .face")) == ["🐢", "🐿️", "🦝", "?"]
  expect tab.texts(css(".cupboard:not(.dim)")) == ["Yellow"]
  expect tab.texts(css(".deeds p")) == [
    "Ben crept to the red cupboard.",
    "Ben found the red cupboard locked.",
    "Ben stole the 🍐 pear from the yellow cupboard.",
  ]
}

test "a stray tap on End game doesn't lose the night before it's been retold" {
  tab = finished_game(["Ben", "Ada", "Ben", "Ben"])
  tab.click("End game")
  expect tab.is_visible("End this game?")
  tab.click("Keep playing")
  expect heading(tab) == "The house accuses Ben"
  for button in ["End game", "End it"] { tab.click(button) }
  expect tab.is_visible("Who’s playing?")
}

test "one vote can accuse, and a reload goes back to the count without adding a win" {
  tab = open_small_game()
  play_to_reveal(tab, ["Purple", "Green", "Red"], ["", "Ada", ""])
  expect heading(tab) == "The house accuses Ada" and tab.is_visible("Ada and Cy didn’t vote.")
  for button in ["What really happened?", "And then?"] { tab.click(button) }
  expect heading(tab) == "Midnight: Ada was the Raccoon"
  tab.reload()
  expect heading(tab) == "The house accuses Ada"
  skip_to_ending(tab)
  expect tab.texts(css(".player h2")) == ["Ben, the Owl", "Ada, the Raccoon", "Cy, the Mouse"]
  expect tab.texts(css(".wins"))
    == ["⭐ Won · 1 win tonight", "Lost · 0 wins tonight", "⭐ Won · 1 win tonight"]
}
