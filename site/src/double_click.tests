// A double click or tap, where it has to act once.
import test_tabs { BrowserTab, css, wait }
import ./player { Hand, click_on, middle_of, open_game, stop_on_a_tank, text_of, window_pixel_of }
import ./rules/vector { Vector }

with test_tabs

fn Hand.double_click_at(self, tab: BrowserTab, pixel: Vector) {
  @click_at(tab, pixel)
  wait(150ms)
  @click_at(tab, pixel)
}

fn expect_broken_wheel_waiting(tab: BrowserTab) {
  expect text_of(tab, "aside h2") == "2. The Broken Wheel"
  expect text_of(tab, ".countdown") == "18.0 s"
  expect tab.is_visible("Play") and tab.is_enabled("Undo restart")
}

test "a double tap on a mission leaves the walk to be brought back" {
  set_time_limit(2m)
  tab = open_game()
  tab.resize(390, 844)
  Hand.finger.click_at(tab, window_pixel_of(tab, Vector(17.0, 0.0)))
  tab.tap("Wait it out")
  tab.tap("Missions")
  Hand.finger.double_click_at(tab, middle_of(tab.bounding_box("2. The Broken Wheel")))
  wait(2s)
  expect_broken_wheel_waiting(tab)
  tab.press("z")
  expect text_of(tab, "aside h2") == "1. First Push" and text_of(tab, ".countdown") == "21.0 s"
}

test "a double click on a mission's card gives no order, and a click a second later does" {
  set_time_limit(2m)
  tab = stop_on_a_tank()
  tab.click("Missions")
  Hand.mouse.double_click_at(tab, Vector(620.0, 290.0))
  wait(1s)
  expect_broken_wheel_waiting(tab)
  click_on(tab, Vector(0.0, 4.0))
  wait(1s)
  expect text_of(tab, ".countdown") == "17.0 s" and tab.has_text(css(".radio"), "her way")
}

test "closing a dialog by a double click gives her no order" {
  set_time_limit(2m)
  tab = open_game()
  tab.resize(1400, 800)
  tab.click("How to play")

  // At this size the tank is outside the dialog.
  Hand.mouse.double_click_at(tab, window_pixel_of(tab, Vector(17.0, 0.0)))
  wait(1s)
  expect not tab.is_visible(css("dialog"))
  expect text_of(tab, ".countdown") == "20.0 s"
}
