import test_tabs { css, open_tab }
import ../playing {
  QuietSpeaker, drawn_pantry, everyone, heading, host_game, open_game, play_night, play_to_reveal,
  read_clues, skip_to_ending, vote,
}
import ../voice { Speaker }

with test_tabs, Speaker = QuietSpeaker {}

test "the household wins when the Raccoon is caught, and the recap checks each story" {
  tab = open_game([:bear, :raccoon, :tortoise], cast: [:tortoise, :owl, :raccoon, :bear, :mouse])
  play_night(tab, ["Yellow", "Red", "Red"])
  _ = read_clues(tab, 3)
  tab.click("Start talking")
  tab.type("Ada’s role", "🐻 Bear")
  tab.type("Ada’s cupboard", "Yellow")
  tab.type("Ben’s role", "🦉 Owl")
  tab.type("Cy’s cupboard", "Blue")
  vote(tab, ["Ben", "Ada", "Ben"])
  skip_to_ending(tab)
  expect heading(tab) == "Ben was caught with the 🧀 cheese!"
  expect tab.count(css(".finale.caught")) == 1
  expect tab.texts(css(".winners")) == ["Ada and Cy win."]
  expect tab.texts(css(".player h2")) == ["Cy, the Tortoise", "Ben, the Raccoon", "Ada, the Bear"]
  expect tab.texts(css(".said")) == [
    "Fibbed Said: blue cupboard",
    "Fibbed Said: Owl",
    "Told the truth Said: Bear, yellow cupboard",
  ]
  expect tab.texts(css(".player .clues li"))[1]
    == "Cy locked the 🍓 strawberry in the red cupboard."
  expect drawn_pantry(tab) == "🍓🔒 🍭 🍐 🍩 - 🧁"
  expect tab.texts(css(".spares")) == ["Nobody was the 🦉 Owl or the 🐭 Mouse."]
}

test "the Fox wins with a Raccoon who gets away" {
  tab = open_game([:fox, :owl, :raccoon, :mouse, :hound])
  play_to_reveal(tab, ["Red", "Red", "Red", "Red", "Red"], ["Ben", "Ada", "Ada", "Ada", "Cy"])
  skip_to_ending(tab)
  expect heading(tab) == "Cy got away with the 🍩 doughnut!"
  expect tab.count(css(".finale.caught")) == 0
  expect tab.texts(css(".winners")) == ["Ada and Cy win."]
  tab.click("Watch the night again")
  expect heading(tab) == "10 pm: Ada was the Fox"
}

test "a win is counted once, and adds to the earlier ones" {
  tab = open_game([:owl, :raccoon, :mouse])
  tab.store(:tab, "scores", `{"wins":{"Ada":2,"Ben":1}}`)
  play_to_reveal(tab, ["Red", "Red", "Red"], ["Ben", "Cy", "Ben"])
  tab.reload()
  tab.hide()
  tab.show()
  skip_to_ending(tab)
  expect tab.texts(css(".wins"))
    == ["⭐ Won · 3 wins tonight", "Lost · 1 win tonight", "⭐ Won · 1 win tonight"]
}

test "a real deal can be played twice, and then the host gets the setup back" {
  tab = open_tab("/")
  host_game(tab, everyone[..3])
  for button in ["Play again", "Change players or roles"] {
    play_to_reveal(tab, ["Red", "Green", "Blue"], ["", "", ""])
    skip_to_ending(tab)
    expect heading(tab).contains("got away with")
    tab.click(button)
  }

  tab.reload()
  expect tab.texts(css(".players .name")) == ["Ada", "Ben", "Cy"]
}
