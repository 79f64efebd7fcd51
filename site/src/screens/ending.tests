import json
import random
import test_tabs { BrowserTab, css, open_tab, wait }
import ../playing {
  QuietSpeaker, drawn_pantry, heading, host_game, open_game, open_small_game, play_night,
  play_to_reveal, read_clues, reload_with, skip_to_ending, vote, vote_early,
}
import ../rules/game { Game }
import ../rules/helpers { everyone }
import ../rules/names { Names }
import ../rules/narrator { Cue, Pace }
import ../rules/new_game { deal_game }
import ../rules/roles { Role }
import ../rules/setup { Setup }
import ../rules/stories { Story }
import ../voice { Speaker }

with test_tabs, Speaker = QuietSpeaker {}

test "the household wins when the Raccoon is caught, and the recap checks each story" {
  tab = open_game([:bear, :raccoon, :tortoise], cast: [:tortoise, :owl, :raccoon, :bear, :mouse])
  play_night(tab, ["Yellow", "Red", "Red"])
  _ = read_clues(tab, 3)
  tab.click("Start talking")
  tab.type("Ada’s role", "🐻 Bear")
  tab.type("Ada’s cupboard", "Yellow")
  tab.type("Ben’s role", "🦉 Owl")
  tab.type("Cy’s cupboard", "Blue")
  vote(tab, ["Ben", "Ada", "Ben"])
  skip_to_ending(tab)
  expect heading(tab) == "Ben was caught with the 🧀 cheese!"
  expect tab.count(css(".finale.caught")) == 1
  expect tab.texts(css(".winners")) == ["Ada and Cy win."]
  expect tab.texts(css(".player h2")) == ["Cy, the Tortoise", "Ben, the Raccoon", "Ada, the Bear"]
  expect tab.texts(css(".said")) == [
    "Fibbed Said: blue cupboard",
    "Fibbed Said: Owl",
    "Told the truth Said: Bear, yellow cupboard",
  ]
  expect tab.texts(css(".player .clues li"))[1]
    == "Cy locked the 🍓 strawberry in the red cupboard."
  expect drawn_pantry(tab) == "🍓🔒 🍭 🍐 🍩 - 🧁"
  expect tab.texts(css(".spares")) == ["Nobody was the 🦉 Owl or the 🐭 Mouse."]
  expect tab.count(css(".alibi")) == 0
}

test "the Fox wins with a Raccoon who gets away" {
  tab = open_game([:fox, :owl, :raccoon, :mouse, :hound])
  play_to_reveal(tab, ["Red", "Red", "Red", "Red", "Red"], ["Ben", "Ada", "Ada", "Ada", "Cy"])
  skip_to_ending(tab)
  expect heading(tab) == "Cy got away with the 🍩 doughnut!"
  expect tab.count(css(".finale.caught")) == 0
  expect tab.texts(css(".winners")) == ["Ada and Cy win."]
  tab.click("Watch the night again")
  expect heading(tab) == "10 pm: Ada was the Fox"
}

test "a win is counted once, and adds to the earlier ones" {
  tab = open_game([:owl, :raccoon, :mouse])
  tab.store(:tab, "scores", `{"wins":{"Ada":2,"Ben":1}}`)
  play_to_reveal(tab, ["Red", "Red", "Red"], ["Ben", "Cy", "Ben"])
  tab.reload()
  tab.hide()
  tab.show()
  skip_to_ending(tab)
  expect tab.texts(css(".wins"))
    == ["⭐ Won · 3 wins tonight", "Lost · 1 win tonight", "⭐ Won · 1 win tonight"]
}

test "a real deal can be played twice, and then the host gets the setup back" {
  tab = open_tab("/")
  host_game(tab, everyone[..3])
  for button in ["Play again", "Change players or roles"] {
    play_to_reveal(tab, ["Red", "Green", "Blue"], ["", "", ""])
    skip_to_ending(tab)
    expect heading(tab).contains("got away with")
    tab.click(button)
  }

  tab.reload()
  expect tab.texts(css(".players .name")) == ["Ada", "Ben", "Cy"]
}

test "wins follow a player's name to another seat and another table" {
  tab = open_small_game()
  play_to_reveal(tab, ["Purple", "Green", "Red"], ["Ben", "Ada", "Ada"])
  skip_to_ending(tab)
  tab.click("Change players or roles")
  names: List<Text> = ["Cy", "Ben", "Di"]
  host_game(tab, names)
  play_to_reveal(tab, ["Purple", "Green", "Red"], ["", "", ""], names: names)
  skip_to_ending(tab)
  (players, wins) = (tab.texts(css(".player h2")), tab.texts(css(".wins")))
  expect players.size == 3 and players.count(player => player.ends_with("Raccoon")) == 1
  for at, player in players {
    before = if player.starts_with("Di") { 0 } else { 1 }
    expect wins[at]
      == if player.ends_with("Raccoon") {
        "⭐ Won · {(before + 1).with_noun("win", "wins")} tonight"
      } else {
        "Lost · {before.with_noun("win", "wins")} tonight"
      }
  }
}

fn play_to_discussion(tab: BrowserTab) {
  play_night(tab, ["Purple", "Green", "Red"])
  _ = read_clues(tab, 3)
  tab.click("Start talking")
}

test "only the stories on the board are marked, and the next game's board is empty" {
  tab = open_small_game()
  play_to_discussion(tab)
  tab.type("Ada’s role", "🐓 Rooster")
  tab.type("Ben’s cupboard", "Green")
  vote(tab, ["", "", ""])
  skip_to_ending(tab)
  expect tab.texts(css(".player h2, .said .badge"))
    == ["Ben, the Owl", "Told the truth", "Ada, the Raccoon", "Fibbed", "Cy, the Mouse"]

  tab.click("Play again")
  play_to_discussion(tab)
  for name in everyone[..3] {
    expect tab.value("{name}’s role") == "" and tab.value("{name}’s cupboard") == ""
    expect tab.texts(css("[aria-label='{name}’s role'] option"))
      == ["Which role?", "🦉 Owl", "🐭 Mouse", "🐓 Rooster"]
  }
}

fn finish_by_voting_early(tab: BrowserTab) {
  play_night(tab, ["Red", "Green", "Blue"])
  _ = read_clues(tab, 3)
  for button in ["Start talking", "+1 min"] { tab.click(button) }
  wait(7s)
  vote_early(tab)
  vote(tab, ["", "", ""])
}

// Plays a game to its discussion, which has to be Ada, Ben and Cy's, with 15-second turns.
fn expect_first_table(tab: BrowserTab, cast: [Text], talk_time: Str) {
  expect tab.texts(css(".cast-list strong")) == cast
  play_night(tab, ["Red", "Green", "Blue"])
  expect tab.texts(css(".queue li")) == ["Ada", "Ben", "Cy"]
  expect tab.has_text(css(".lead"), "Ada has 15 seconds")
  _ = read_clues(tab, 3)
  tab.click("Start talking")
  expect tab.texts(css(".time")) == [talk_time]
}

test "Play again keeps this table, whatever another tab has done to the setup" {
  tab = open_tab("/")
  host_game(tab, everyone[..3])
  finish_by_voting_early(tab)

  other = open_tab("/")
  other.type("Player’s name", "Di")
  for button in ["Add", "Rooster", "45 sec", "10 min"] { other.click(button) }
  remembered = other.stored(:local, "setup")

  tab.reload()
  skip_to_ending(tab)
  tab.click("Play again")
  expect tab.is_visible("Only 3 of these 5 roles are dealt, and you won’t be told which.")
  expect_first_table(tab, ["Tortoise", "Squirrel", "Owl", "Raccoon", "Mouse"], "2:00")
  expect other.texts(css(".players .name")) == ["Ada", "Ben", "Cy", "Di"]
  expect remembered is not none and other.stored(:local, "setup") == remembered
}

// A setup that can be dealt, and whose seating, cast and clocks are all drawn.
fn drawn_setup(edit rng: random.Rng) -> Setup {
  var names = everyone, roles = Role.all.filter(role => role != :fox)
  rng.shuffle(edit names)
  rng.shuffle(edit roles)
  count = 3 + rng.below(6)
  Setup {
    names: Names(names[..count]),
    chosen_cast: if rng.chance(0.5) { roles[..count + 1] } else { none },
    pace: Pace.all[rng.below(3)],
    talk_minutes: 1 + rng.below(10),
    has_scripts: rng.chance(0.5),
  }
}

// Plays a game out, with turns put off, minutes added, stories noted and the vote called early.
fn play_out(edit game: Game, edit rng: random.Rng) {
  cues = [Cue.tick, :tick, :tick, :proceed, :come_back_later, :add_minute]
  while game.revealed() is none {
    game.apply(:cue(cues[rng.below(cues.size)]))
    game.apply(:note(0, Story { role: :owl }))
  }
}

test "any game's table starts again just as it first did, with a fresh deal each time" {
  set_time_limit(2m)
  var rng = random.new(each(0..8)), deals = Set<Text>()
  choices = drawn_setup(edit rng)
  var game = deal_game(choices, edit rng) else panic("the game wasn't dealt")
  first_table = game.table
  for _ in 0..3 {
    tab = open_tab("/")
    play_out(edit game, edit rng)
    remembered = json.encode(if rng.chance(0.8) { drawn_setup(edit rng) } else { Setup {} })
    tab.store(:local, "setup", remembered)
    reload_with(tab, json.encode(game))
    skip_to_ending(tab)
    tab.click("Play again")
    saved = tab.stored(:tab, "game") else panic("no game was dealt")
    game = json.decode<Game>(saved)
    expect game.table == first_table and tab.stored(:local, "setup") == remembered
    deals.add(saved)
    tab.close()
  }

  expect deals.size == 3
}

// The page saved this before a game kept the length of its discussion.
const older_save =
  `{"table":{"names":["Ada","Ben","Cy"],"cast":["owl","raccoon","mouse","rooster"],`
    + `"narrator":{"player_count":3,"pace":"brisk","stage":"revealed","waiting":[],"seconds_left":0,`
    + `"talk_seconds_left":47,"is_paused":false,"was_talk_paused":false},"stories":[{},{},{}]},`
    + `"round":{"deal":{"hands":[{"role":"owl","wanders_to":"pink","tracks":1,"smudge":2},`
    + `{"role":"raccoon","wanders_to":"pink","tracks":2,"smudge":2},`
    + `{"role":"mouse","wanders_to":"pink","tracks":0,"smudge":2}],"cover":"rooster"},`
    + `"picks":[null,null,null],"votes":[null,null,null]}}`

test "an older save opens, and takes only the discussion's length from the remembered setup" {
  tab = open_tab("/")
  tab.store(:local, "setup", json.encode(Setup { names: ["Di"], pace: :gentle, talk_minutes: 6 }))
  reload_with(tab, older_save)
  skip_to_ending(tab)
  tab.click("Play again")
  expect_first_table(tab, ["Owl", "Raccoon", "Mouse", "Rooster"], "6:00")
}
