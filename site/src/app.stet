import site
import widgets/dialog
import ./clock { GameClock }
import ./parts/top_bar { TopBar }
import ./pointer
import ./rules/game { Table }
import ./screens/announcement { Announcement }
import ./screens/discussion { Discussion }
import ./screens/private_turn { PrivateTurn }
import ./screens/reveal { Reveal }
import ./screens/setup_screen { SetupScreen }
import ./session
import ./voice { BrowserSpeaker, Narration, Speaker }
import ./wakefulness { Backlight, BrowserBacklight, StayAwake }

// The page finds its files next to itself, so it plays in any folder.
const config = site.Config { base: "./" }

with Speaker = BrowserSpeaker {}, Backlight = BrowserBacklight {}

// No one tap loses a game before its last screen.
claim before session.abandon() { dialog.confirm returned true }

// No dialog, page of the reveal or part of a second carries over to a game from another visit.
view Page() { <App key={session.takeovers}/> }

view App() {
  task start_each_screen_at_the_top {
    restart on session.moment

    await next_draw()
    Window.scroll("html", 0, 0)
  }

  <div
    class="app dark"
    data-pointer={if pointer.is_hidden { "hidden" } else { "shown" }}
    on.pointermove={pointer.notice_move(event)}
  >
    // A private turn is short, so it gets the whole screen and nothing that could eat its time.
    if not session.is_private { <TopBar/> }
    <GameClock/>
    <StayAwake is_wanted={session.table is not none}/>
    if session.table is some(table) {
      <GameScreen table={table} key={session.moment}/>
    } else {
      <SetupScreen/>
      <Narration line=""/>
    }
  </div>
}

view GameScreen(table: Table) {
  if table.narrator.stage is :turn(pass) and session.is_private {
    <PrivateTurn table={table} pass={pass}/>
  } else if table.narrator.stage == :discussion {
    <Discussion table={table}/>
  } else if session.night is some(night) {
    <Reveal table={table} night={night}/>
  } else {
    <Announcement table={table}/>
  }
}
