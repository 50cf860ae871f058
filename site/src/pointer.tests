import test_tabs { css, wait }
import ./player { click_on, drag_by, open_game, open_on_a_tank, point_to, text_of }

with test_tabs

const no_thrusters = "She has no thrusters. Wait until she catches hold."

test "time stands still during a drag, and letting go kicks" {
  set_time_limit(2m)
  tab = open_on_a_tank()
  drag_by(tab, Vector(5.0, 0.0))
  wait(2s)
  expect text_of(tab, ".countdown") == "12.0 s" and tab.has_text(css(".verdict"), "With this kick")
  tab.pointer_up()
  wait(1s)
  expect text_of(tab, ".countdown") == "11.0 s"
  click_on(tab, Vector {})
  expect tab.is_visible(no_thrusters)
}

test "dragging back to the start calls the kick off" {
  set_time_limit(2m)
  tab = open_on_a_tank()
  drag_by(tab, Vector(5.0, 0.0))
  point_to(tab, Vector(-9.5, 20.0))
  tab.pointer_up()
  wait(1s)
  click_on(tab, Vector {})
  expect text_of(tab, ".countdown") == "11.0 s" and not tab.is_visible(no_thrusters)
}

test "a second finger doesn't kick, and an interrupted touch lets time go on" {
  set_time_limit(2m)
  tab = open_on_a_tank()
  tab.finger_down(css("canvas"), 100.0, 100.0)
  tab.finger_move(css("canvas"), 160.0, 100.0)
  tab.finger_down(css("canvas"), 300.0, 100.0, finger: 2)
  tab.finger_up(finger: 2)
  expect tab.has_text(css(".verdict"), "With this kick")
  tab.cancel_touch()
  wait(1s)
  click_on(tab, Vector {})
  expect text_of(tab, ".countdown") == "11.0 s" and not tab.is_visible(no_thrusters)
}

test "a drag from a truss is explained" {
  tab = open_game()
  drag_by(tab, Vector(9.0, 0.0))
  tab.pointer_up()
  expect tab.is_visible("A truss is too frail to kick. Crawl onto a tank first.")
}
