import test_tabs { css, wait }
import ./player {
  click_on, drag_a_finger, drag_by, open_game, open_on_a_tank, point_to, stop_on_a_tank, text_of,
}

with test_tabs

const no_thrusters = "She has no thrusters. Wait until she catches hold."

test "time stands still during a drag, and letting go kicks" {
  set_time_limit(2m)
  tab = open_on_a_tank()
  drag_by(tab, Vector(5.0, 0.0))
  wait(2s)
  expect text_of(tab, ".countdown") == "12.0 s" and tab.has_text(css(".verdict"), "With this kick")
  tab.pointer_up()
  wait(1s)
  expect text_of(tab, ".countdown") == "11.0 s"
  click_on(tab, Vector {})
  expect tab.is_visible(no_thrusters)
}

test "dragging back to the start calls the kick off" {
  set_time_limit(2m)
  tab = open_on_a_tank()
  drag_by(tab, Vector(5.0, 0.0))
  point_to(tab, Vector(-9.5, 20.0))
  tab.pointer_up()
  wait(1s)
  click_on(tab, Vector {})
  expect text_of(tab, ".countdown") == "11.0 s" and not tab.is_visible(no_thrusters)
}

test "a second finger doesn't kick, and an interrupted touch lets time go on" {
  set_time_limit(2m)
  tab = open_on_a_tank()
  tab.finger_down(css("canvas"), 100.0, 100.0)
  tab.finger_move(css("canvas"), 160.0, 100.0)
  tab.finger_down(css("canvas"), 300.0, 100.0, finger: 2)
  tab.finger_up(finger: 2)
  expect tab.has_text(css(".verdict"), "With this kick")
  tab.cancel_touch()
  wait(1s)
  click_on(tab, Vector {})
  expect text_of(tab, ".countdown") == "11.0 s" and not tab.is_visible(no_thrusters)
}

test "a drag from a truss is explained" {
  tab = open_game()
  drag_by(tab, Vector(9.0, 0.0))
  tab.pointer_up()
  expect tab.is_visible("A truss is too frail to kick. Crawl onto a tank first.")
}

test "a drag that comes back too short to kick shows no gains or losses, and leaves her be" {
  set_time_limit(2m)
  tab = stop_on_a_tank()
  drag_by(tab, Vector(9.0, 6.0))
  wait(250ms)
  expect tab.count(css(".change")) == 4
  point_to(tab, Vector(-9.0, 20.0))
  wait(250ms)
  expect text_of(tab, ".radio") == "Drag further to kick, or let go here to stay put."
  expect text_of(tab, ".verdict") == "As things stand, she's safe."
  expect tab.count(css(".change")) == 0
  tab.pointer_up()
  wait(1s)
  expect text_of(tab, ".countdown") == "12.0 s" and tab.is_disabled("Undo kick")
}

test "opening the log calls off a drag for good" {
  set_time_limit(2m)
  tab = stop_on_a_tank()
  drag_by(tab, Vector(9.0, 6.0))
  tab.press("l")
  expect text_of(tab, ".outcome") == "Still outside"
  expect text_of(tab, ".radio") == "The clock is stopped. Close the log to go on."
  tab.press("l")
  tab.pointer_up()
  wait(1s)
  expect text_of(tab, ".countdown, .verdict") == "12.0 s | As things stand, she's safe."
  expect tab.is_disabled("Undo kick")
}

test "during a finger's drag, the other buttons don't hear a second finger" {
  set_time_limit(2m)
  tab = stop_on_a_tank()
  drag_a_finger(tab)
  for button in ["Play", "Faster", "Restart", "Log"] {
    tab.finger_down(button, 20.0, 20.0, finger: 2)
    tab.finger_up(finger: 2)
  }

  expect tab.has_text(css(".verdict"), "With this kick") and tab.is_visible("Play")
  expect text_of(tab, ".tools [aria-pressed=true]") == ""
}

test "during a finger's drag, the mouse works a row and Wait it out once, and Enter just the latter" {
  set_time_limit(2m)
  by_mouse = each(true, false)
  tab = stop_on_a_tank()
  drag_a_finger(tab)
  for button in ["2 C at 0:45 for 4 s", "Wait it out"] {
    if by_mouse { tab.click(button) } else { tab.press_in(button, "enter") }
  }

  expect text_of(tab, ".countdown") == if by_mouse { "23.0 s" } else { "21.0 s" }
}
