// A mouse stays where a player chose, so after a private turn the pointer is hidden until it moves.
import ./session

// A reload may have come between a turn and the next move.
pub var is_hidden = session.table is not none

var position: (F64, F64)? = none

// Back or Forward may also come straight after a turn, in another visit to the page.
task hide_after_a_takeover {
  restart on session.takeovers

  @is_hidden = session.table is not none
  @position = none
}

task hide_after_each_turn {
  loop {
    await until session.is_private
    await until not session.is_private
    @is_hidden = true
  }
}

// A finger leaves the mouse where it was, and a browser may report a move when it's only the page
// that has changed.
pub fn notice_move(event: PointerEvent) {
  if event.touch { return }
  now = (event.client_x, event.client_y)
  if @position is some(before) and before != now { @is_hidden = false }
  @position = now
}
