// Runs the game's clock. package.stet keeps the secret from this file, so no role can set its pace.
import ./session

pub view GameClock() {
  task pause_when_hidden {
    loop {
      await Window.wait_for(["visibilitychange"])
      if not Window.is_visible() { session.pause() }
    }
  }

  // Each prompt and turn starts on a fresh second.
  <Ticker key={session.moment}/>
}

view Ticker() {
  // How much of this second has gone. A pause keeps it, so that pausing wins nobody any time.
  var spent = 0s

  live is_ticking =
    session.table is some(it) and it.narrator.has_clock() and not it.narrator.is_paused

  fn finish_second() {
    started = Clock.monotonic()
    _timing = on_exit(() => @spent += Clock.monotonic() - started)

    // A pause can come just ahead of a timer that's running late.
    await sleep(max(1s - @spent, 0s))
  }

  task count_seconds {
    run while @is_ticking

    loop {
      await finish_second()
      @spent = 0s
      session.cue(:tick)
    }
  }
}
