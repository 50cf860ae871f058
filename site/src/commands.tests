import test_tabs { wait }
import ./player { click_on, drag_by, open_game, open_on_a_tank, text_of }
import ./rules/vector { Vector }

with test_tabs

test "the clock can be hurried, paused and started over" {
  tab = open_game()
  tab.click("Faster")
  click_on(tab, Vector(0.0, 8.0))
  wait(2s)
  tab.click("Pause")
  wait(1s)
  expect text_of(tab, ".countdown") == "14.0 s"
  tab.click("Restart")
  wait(1s)
  expect text_of(tab, ".countdown") == "20.0 s"
  expect tab.attribute("Faster", "aria-pressed") == "false"
}

test "undoing a kick goes back to the moment before it, and waits there" {
  set_time_limit(2m)
  tab = open_on_a_tank()
  drag_by(tab, Vector(9.0, 6.0))
  promised = text_of(tab, ".verdict")
  tab.pointer_up()
  wait(2s)
  tab.click("Undo kick")
  tab.press("z")
  wait(1s)
  expect text_of(tab, ".countdown") == "12.0 s" and tab.is_disabled("Undo kick")
  drag_by(tab, Vector(9.0, 6.0))
  expect text_of(tab, ".verdict") == promised
}

test "a hidden tab doesn't use up her air" {
  tab = open_game()
  click_on(tab, Vector(0.0, 8.0))
  wait(1s)
  tab.hide()
  wait(1m)
  tab.show()
  wait(250ms)
  expect text_of(tab, ".air") == "Air 1:59"
}

test "P does nothing while the log is open" {
  is_running = each(false, true)
  tab = open_game()
  if is_running { tab.click("Play") }
  for key in ["l", "p", "l"] { tab.press(key) }
  wait(2s)
  expect text_of(tab, ".countdown") == if is_running { "18.0 s" } else { "20.0 s" }
}
