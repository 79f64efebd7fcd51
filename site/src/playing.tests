// Steps that the page's tests share.
import json
import test_tabs { BrowserTab, css, open_tab, wait }
import ./rules/game { Game, Table }
import ./rules/helpers { deal_of }
import ./rules/narrator { Narrator }
import ./rules/roles { Role }
import ./rules/round { Round }

pub const everyone: List<Text> = ["Ada", "Ben", "Cy", "Di", "Eve", "Flo", "Gus", "Hal"]

// Opens a game with 15-second turns and a two-minute discussion, in which Ada has the first of
// these roles, Ben has the second, and so on.
pub fn open_game(roles: [Role], cast: [Role] = Role.all) -> BrowserTab {
  table = Table(everyone[..roles.size], cast, Narrator(roles.size, :brisk, 2))
  tab = open_tab("/")
  tab.store(:tab, "game", json.encode(Game(table, Round(deal_of(roles)))))
  tab.reload()
  tab
}

pub fn heading(tab: BrowserTab) -> Text { tab.texts(css("h1")).join("") }

pub fn open_turn(tab: BrowserTab, name: Str) {
  wait(2s)
  tab.click("I’m {name}")
}

// Plays the first pass, in which the players pick these cupboards, and then waits out the night.
pub fn play_night(tab: BrowserTab, picks: [Str]) {
  tab.click("Begin the night")
  for seat, pick in picks {
    open_turn(tab, everyone[seat])
    tab.click("{pick} cupboard")
    wait(15s)
  }

  wait(10s)
}

// Gives everyone their clues, and returns what each of them read.
pub fn read_clues(tab: BrowserTab, count: Size) -> List<List<Text>> {
  var pages = List<List<Text>>()
  for name in everyone[..count] {
    open_turn(tab, name)
    pages.push(tab.texts(css(".clues li")))
    wait(15s)
  }

  wait(2s)
  pages
}
