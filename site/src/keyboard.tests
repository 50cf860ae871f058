import test_tabs { css, wait }
import ./player { click_on, drag_by, open_game, open_on_a_tank, point_to, text_of }

with test_tabs

test "the keys alone crawl out to a tank, aim and kick" {
  tab = open_game()
  tab.press("k")
  expect tab.is_visible("A truss is too frail to kick. Crawl onto a tank first.")
  tab.key_down("right")
  wait(5s)
  tab.key_up("right")
  tab.press("k")
  tab.press("up")
  wait(1s)
  expect text_of(tab, ".countdown") == "15.0 s" and tab.has_text(css(".verdict"), "With this kick")
  expect tab.is_disabled("Undo kick")
  tab.press("k")
  wait(1s)
  expect text_of(tab, ".countdown") == "14.0 s" and tab.is_enabled("Undo kick")
}

test "Escape calls off a drag for good" {
  tab = open_on_a_tank()
  drag_by(tab, Vector(5.0, 0.0))
  tab.press("escape")
  point_to(tab, Vector(5.0, 20.0))
  tab.pointer_up()
  wait(1s)
  expect text_of(tab, ".countdown") == "11.0 s" and tab.is_disabled("Undo kick")
}

test "holding K down aims, and doesn't go on to kick" {
  tab = open_on_a_tank()
  tab.key_down("k")
  tab.key_repeat("k")
  expect tab.has_text(css(".verdict"), "With this kick") and tab.is_disabled("Undo kick")
}
