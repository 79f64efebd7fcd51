// Runs the game's clock. package.stet keeps the secret from this file, so no role can set its pace.
import ./session

pub view GameClock() {
  live is_ticking =
    session.table is some(it) and it.narrator.has_clock() and not it.narrator.is_paused

  task count_seconds {
    run while @is_ticking
    restart on session.moment

    loop {
      await sleep(1s)
      session.cue(:tick)
    }
  }

  task pause_when_hidden {
    loop {
      await Window.wait_for(["visibilitychange"])
      if not Window.is_visible() { session.pause() }
    }
  }
}
