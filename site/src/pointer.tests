// When the pointer is hidden. test/hidden_pointer.mjs checks that nothing shows where it is then.
import test_tabs { BrowserTab, css, open_tab, wait }
import ./playing { QuietSpeaker, heading, host_game, open_at, open_turn }
import ./rules/helpers { everyone }
import ./rules/narrator { Pass }
import ./voice { Speaker }

with test_tabs, Speaker = QuietSpeaker {}

fn is_pointer_hidden(tab: BrowserTab) -> Bool { tab.is_visible(css(".app[data-pointer=hidden]")) }

fn move_mouse(tab: BrowserTab) {
  for x in [2.0, 3.0] { tab.point_at(css("h1"), x, 9.0) }
}

test "however any turn ends or is covered, the pointer is hidden until it next moves" {
  set_time_limit(2m)
  tab = open_at(:handoff(Pass.all[each(0..Pass.all.size)]))
  open_turn(tab, "Ada")
  wait(1s)
  move_mouse(tab)
  choice = css(".private [aria-pressed]:first-of-type")
  if tab.is_visible(choice) and each(true, false) { tab.click(choice) }
  expect not is_pointer_hidden(tab)
  match each("run out", "pause", "reload", "hide") {
    "run out" => while tab.is_visible(css(".private")) { wait(1s) }
    "pause" => tab.click("Pause")
    "reload" => tab.reload()
    else => {
      tab.hide()
      tab.show()
    }
  }

  expect is_pointer_hidden(tab)
  wait(2s)
  tab.press("enter")
  expect tab.is_visible(css(".private, .discussion"))
  wait(1s)
  expect is_pointer_hidden(tab)
  move_mouse(tab)
  expect not is_pointer_hidden(tab)
}

test "a finger or a still mouse can press a button, and doesn't bring the pointer back" {
  tab = open_at(:handoff(:clues))
  open_turn(tab, "Ada")
  move_mouse(tab)
  wait(17s)
  tab.hover("I’m Ben")
  tab.press("enter")
  wait(17s)
  expect heading(tab) == "Pass to Cy" and is_pointer_hidden(tab)
  if each(true, false) {
    tab.pointer_down()
    tab.pointer_up()
  } else {
    tab.finger_down("I’m Cy", 60.0, 20.0)
    tab.finger_move("I’m Cy", 63.0, 20.0)
    tab.finger_up()
  }

  expect heading(tab) == "You’re the Mouse" and is_pointer_hidden(tab)
}

test "the pointer shows until the first turn is over" {
  tab = open_tab("/")
  expect not is_pointer_hidden(tab)
  host_game(tab, everyone[..3])
  tab.press_in("Begin the night", "enter")
  expect not is_pointer_hidden(tab)
}
