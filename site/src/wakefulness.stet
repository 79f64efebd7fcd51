// A phone that's left on the table would fall asleep in the middle of the discussion.
import browser

pub port Backlight {
  // Asks the browser to keep the screen awake, or lets it sleep again.
  keep_on(is_wanted: Bool)
}

pub view StayAwake(is_wanted: Bool) {
  // The browser drops the lock whenever the page is hidden, so it has to be asked for again.
  task follow {
    restart on is_wanted

    loop {
      Backlight.keep_on(is_wanted and Window.is_visible())
      await Window.wait_for(["visibilitychange"])
    }
  }
}

pub data BrowserBacklight {}

pub BrowserBacklight is Backlight {
  fn keep_on(self, is_wanted: Bool) { update_lock(is_wanted) }
}

var lock: WakeLockSentinel? = none

action update_lock(is_wanted: Bool) {
  queue if running

  if not window.supports("WakeLock") { return }

  // A browser that refuses only costs the players a tap now and then.
  {
    if replace(edit @lock, none) is some(held) { await held.release() }
    if is_wanted { @lock = await navigator.wake_lock.request() }
  } catch _ {}
}
