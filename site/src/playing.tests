// Steps that the page's tests share.
import json
import test_tabs { BrowserTab, css, open_tab, wait }
import ./rules/deal { Deal }
import ./rules/helpers { deal_of, everyone, game_of, run_until }
import ./rules/narrator { Stage }
import ./rules/roles { Role, Seat }
import ./rules/round { Round }
import ./voice { Speaker }

// The simulated browser has no speech, so a test that used the real speaker would need Chromium.
pub data QuietSpeaker {}

pub QuietSpeaker is Speaker {
  fn say(self, _line: Str) {}
  fn ring(self) {}
}

// Reloads the page with this text as the tab's saved game.
pub fn reload_with(tab: BrowserTab, saved: Text?) {
  tab.store(:tab, "game", saved)
  tab.reload()
}

pub fn open_saved(saved: Text?) -> BrowserTab {
  tab = open_tab("/")
  reload_with(tab, saved)
  tab
}

// Opens a game with 15-second turns and a two-minute discussion, in which Ada has the first of
// these roles, Ben has the second, and so on.
pub fn open_game(
  roles: [Role],
  cast: [Role] = Role.all,
  names: [Text] = everyone,
  has_scripts: Bool = false,
) -> BrowserTab {
  open_deal(deal_of(roles), cast: cast, names: names, has_scripts: has_scripts)
}

// Ada is the Raccoon, Ben the Owl and Cy the Mouse, and the Rooster is the one spare role.
pub fn open_small_game() -> BrowserTab {
  open_game([:raccoon, :owl, :mouse], cast: [:owl, :raccoon, :mouse, :rooster])
}

pub fn open_deal(
  deal: Deal,
  cast: [Role] = Role.all,
  names: [Text] = everyone,
  has_scripts: Bool = false,
) -> BrowserTab {
  open_saved(json.encode(game_of(Round(deal), cast: cast, names: names, has_scripts: has_scripts)))
}

// Opens a game that has been played as far as this stage. If a player has the device then, it's
// `holder`. A turn or the discussion opens paused, as it does after any reload.
pub fn open_at(
  stage: Stage,
  holder: Seat = 0,
  round: Round = Round(deal_of([:raccoon, :owl, :mouse])),
  names: [Text] = everyone,
  has_scripts: Bool = false,
) -> BrowserTab {
  // A game only comes to a reread if someone asks for one.
  is_reread = stage == :handoff(:reread)
  var game = game_of(round, names: names, has_scripts: has_scripts)
  run_until(edit game, if is_reread { :discussion } else { stage }, holder: holder)
  tab = open_saved(json.encode(game))
  if is_reread { tab.click("Show {names[holder]}’s clues again") }
  tab
}

pub fn heading(tab: BrowserTab) -> Text { tab.texts(css("h1")).join("") }

pub fn open_turn(tab: BrowserTab, name: Str) {
  wait(2s)
  tab.click("I’m {name}")
}

pub fn put_off(tab: BrowserTab, name: Str) {
  wait(2s)
  tab.click("Come back to {name} later")
}

// Puts off the others' turns until the device is passed to this player.
pub fn call_up(tab: BrowserTab, name: Str) {
  for _ in everyone {
    if heading(tab) == "Pass to {name}" { return }
    put_off(tab, tab.texts(css(".queue [aria-current=true]"))[0])
  }

  panic("{name} was never called")
}

// Spends a turn's first second, and then picks a cupboard or votes.
pub fn choose(tab: BrowserTab, button: Str) {
  wait(1s)
  tab.click(button)
  expect tab.attribute(button, "aria-pressed") == "true"
}

// Plays a whole turn of the first pass.
pub fn sneak(tab: BrowserTab, name: Str, color: Str) {
  open_turn(tab, name)
  choose(tab, "{color} cupboard")
  wait(14s)
}

// Plays the first pass, in which the players pick these cupboards, and then waits out the night.
pub fn play_night(tab: BrowserTab, picks: [Str], names: [Text] = everyone) {
  tab.click("Begin the night")
  for seat, pick in picks { sneak(tab, names[seat], pick) }
  wait(10s)
}

// Gives everyone their clues, and returns what each of them read.
pub fn read_clues(tab: BrowserTab, count: Size, names: [Text] = everyone) -> List<List<Text>> {
  var pages = List<List<Text>>()
  for name in names[..count] {
    open_turn(tab, name)
    pages.push(tab.texts(css(".clues li")))
    wait(15s)
  }

  wait(2s)
  pages
}

pub fn open_discussion() -> BrowserTab {
  tab = open_game([:owl, :raccoon, :mouse])
  play_night(tab, ["Red", "Blue", "Green"])
  _ = read_clues(tab, 3)
  tab.click("Start talking")
  tab
}

// Goes from the breakfast table to the prompt for this player's reread.
pub fn ask_to_reread(tab: BrowserTab, name: Str) {
  wait(2s)
  tab.click("Start talking")
  tab.click("Show {name}’s clues again")
}

pub fn vote_early(tab: BrowserTab) {
  for button in ["Vote now", "Start the vote"] { tab.click(button) }
}

// Goes from the breakfast table straight to the first ballot's prompt.
pub fn skip_discussion(tab: BrowserTab) {
  tab.click("Start talking")
  vote_early(tab)
}

// Lets the discussion run out, and casts these votes. An empty name is a player who doesn't vote.
pub fn vote(tab: BrowserTab, suspects: [Str], names: [Text] = everyone) {
  wait(2m)
  for seat, suspect in suspects {
    open_turn(tab, names[seat])
    if suspect.is_empty() { wait(1s) } else { choose(tab, suspect) }
    wait(5s)
  }

  wait(2s)
  tab.click("Count the votes")
}

pub fn play_to_reveal(tab: BrowserTab, picks: [Str], suspects: [Str], names: [Text] = everyone) {
  play_night(tab, picks, names: names)
  _ = read_clues(tab, picks.size, names: names)
  tab.click("Start talking")
  vote(tab, suspects, names: names)
}

// What the picture of the pantry shows, going by where each snack and lock is drawn. The top shelf
// comes first, and each shelf is read from left to right.
pub fn drawn_pantry(tab: BrowserTab) -> Text {
  var cells = List<Text>()
  for row in 0..2 {
    for column in 0..3 {
      place = placed_at(row, column)
      snack = tab.texts(css(".snack:not(.stolen){place}")).join("")
      lock = "🔒".repeat(tab.count(css(".cupboard.locked{place}")))
      cells.push("{if snack.is_empty() { "-" } else { snack }}{lock}")
    }
  }

  cells.join(" ")
}

// Goes from the count of the votes to the last screen.
pub fn skip_to_ending(tab: BrowserTab) {
  tab.click("What really happened?")
  while tab.is_visible("And then?") { tab.click("And then?") }
  tab.click("So who won?")
}

// Starts a game as a host would, by pressing these buttons for the clocks.
pub fn host_game(tab: BrowserTab, names: [Text], clocks: [Text] = ["15 sec", "2 min"]) {
  for name in names {
    tab.type("Player’s name", name)
    tab.click("Add")
  }

  for choice in clocks { tab.click(choice) }
  tab.click("Deal the roles")
}

// The cupboard that this element is drawn over.
pub fn cupboard_under(tab: BrowserTab, selector: Str) -> Text {
  for row in 0..2 {
    for column in 0..3 {
      if tab.count(css("{selector}{placed_at(row, column)}")) == 1 {
        return tab.texts(css(".cupboard{placed_at(row, column)}"))[0]
      }
    }
  }

  "none"
}

fn placed_at(row: Int, column: Int) -> Text {
  "[style*='--row: {row}'][style*='--column: {column}']"
}
