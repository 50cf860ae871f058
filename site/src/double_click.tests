// A double click or tap, where it has to act once.
import test_tabs { BrowserTab, css, wait }
import ./player {
  Hand, click_on, drag_a_finger, middle_of, open_game, peek_at_log, picked, stop_on_a_tank, text_of,
  window_pixel_of,
}
import ./rules/vector { Vector }

with test_tabs

fn Hand.double_click_at(self, tab: BrowserTab, pixel: Vector) {
  @click_at(tab, pixel)
  wait(150ms)
  @click_at(tab, pixel)
}

fn expect_broken_wheel_waiting(tab: BrowserTab) {
  expect text_of(tab, "aside h2") == "2. The Broken Wheel"
  expect text_of(tab, ".countdown") == "18.0 s"
  expect tab.is_visible("Play") and tab.is_enabled("Undo restart")
}

test "a double tap on a mission leaves the walk to be brought back" {
  set_time_limit(2m)
  tab = open_game()
  tab.resize(390, 844)
  Hand.finger.click_at(tab, window_pixel_of(tab, Vector(17.0, 0.0)))
  tab.tap("Wait it out")
  tab.tap("Missions")
  Hand.finger.double_click_at(tab, middle_of(tab.bounding_box("2. The Broken Wheel")))
  wait(2s)
  expect_broken_wheel_waiting(tab)
  tab.press("z")
  expect text_of(tab, "aside h2") == "1. First Push" and text_of(tab, ".countdown") == "21.0 s"
}

test "a double click on a mission's card gives no order, and a click a second later does" {
  set_time_limit(2m)
  tab = stop_on_a_tank()
  tab.click("Missions")
  Hand.mouse.double_click_at(tab, Vector(620.0, 290.0))
  wait(1s)
  expect_broken_wheel_waiting(tab)
  click_on(tab, Vector(0.0, 4.0))
  wait(1s)
  expect text_of(tab, ".countdown") == "17.0 s" and tab.has_text(css(".radio"), "her way")
}

test "closing a dialog by a double click gives her no order" {
  set_time_limit(2m)
  tab = open_game()
  tab.resize(1400, 800)
  tab.click("How to play")

  // At this size the tank is outside the dialog.
  Hand.mouse.double_click_at(tab, window_pixel_of(tab, Vector(17.0, 0.0)))
  wait(1s)
  expect not tab.is_visible(css("dialog"))
  expect text_of(tab, ".countdown") == "20.0 s"
}

// All that the game says, and what's pressed or has the focus, once the list has caught up.
fn shown(tab: BrowserTab) -> Text {
  wait(250ms)
  parts = "aside, .radio, .tools, .toasts, dialog, [aria-pressed=true], button:focus"
  text_of(tab, parts)
}

// A spot on each kind of thing that a dialog can cover: buttons, rows, handholds and arcs.
fn spots_that_act(tab: BrowserTab) -> List<Vector> {
  boxes = tab.bounding_boxes(css("nav button, .tools button, .storm tbody tr:nth-child(2)"))
  places = [
    Vector {},
    Vector(0.0, -6.0),
    Vector(17.0, 0.0),
    Vector(31.0, -25.0),
    Vector(-29.0, 27.5),
  ]
  boxes.map(middle_of) + places.map(place => window_pixel_of(tab, place))
}

test "whatever a click that closes a dialog uncovers, a second click changes nothing" {
  set_time_limit(4m)
  (width, height, hand) = each((390, 844, Hand.finger), (667, 375, :finger), (1100, 630, :mouse))
  tab = open_game()
  tab.resize(width, height)
  tab.press("w")
  spots = spots_that_act(tab)
  var closings = 0
  for opener in ["Missions", "How to play"] {
    tab.click(opener)
    close = middle_of(tab.bounding_box("Close"))
    for spot in [close] + spots {
      if not tab.is_visible(css("dialog")) { tab.press_in(opener, "enter") }
      hand.click_at(tab, spot)
      if tab.is_visible(css("dialog")) { continue }
      closings += 1
      after_one = shown(tab)
      hand.click_at(tab, spot + Vector(3.0, -4.0))
      expect (opener, spot, shown(tab)) == (opener, spot, after_one)
      if tab.is_visible("Undo restart") { tab.press("z") }
      expect text_of(tab, "aside h2, .countdown") == "1. First Push | 21.0 s"
      wait(250ms)
    }

    if tab.is_visible(css("dialog")) { tab.press("escape") }
  }

  expect closings >= 10
}

// She has kicked off the tank and waited out the first burst, and then the walk was started over.
fn restart_after_a_kick() -> BrowserTab {
  tab = stop_on_a_tank()
  tab.press("k")
  for _ in 0..10 { tab.press("right") }
  for key in ["k", "w", "r"] { tab.press(key) }
  tab
}

test "a double click on Undo restart keeps the walk's kick, and a click a second later undoes it" {
  set_time_limit(2m)
  tab = restart_after_a_kick()
  tab.double_click("Undo restart")
  expect text_of(tab, ".countdown") == "21.0 s"
  expect peek_at_log(tab).contains("| 0:09 Kick 1: 3.0 m/s, tank 1.0 m/s back |")
  wait(1s)
  tab.click("Undo kick")
  tab.press("k")
  expect text_of(tab, ".countdown") == "12.0 s" and tab.has_text(css(".verdict"), "With this kick")
}

fn readings(tab: BrowserTab) -> Text { text_of(tab, ".countdown, .vitals .gauge") }

// From the tank, after waiting out one burst and two.
const after_one_wait = "21.0 s | Dose 0.0 mSv of 100 | Air 1:36"
const after_two_waits = "23.0 s | Dose 24.0 mSv of 100 | Air 1:11"

test "a double click on Wait it out skips one burst, and a click a second later skips another" {
  set_time_limit(2m)
  tab = stop_on_a_tank()
  tab.double_click("Wait it out")
  expect readings(tab) == after_one_wait
  wait(1s)
  tab.click("Wait it out")
  expect readings(tab) == after_two_waits
}

// Takes steps such as "click 300 tap" on a button, where a number is a wait in milliseconds. "slip"
// is a tap that lands a little off, and "aside" is a click at the button's other end.
fn work_button(tab: BrowserTab, key: Str, steps: Str) {
  button = css(".tools [data-tip-keys={key.upper_ascii()}]")
  spot = middle_of(tab.bounding_box(button)) - Vector(15.0, 0.0)
  for step in steps.words() {
    match step {
      "click" => Hand.mouse.click_at(tab, spot)
      "aside" => Hand.mouse.click_at(tab, spot + Vector(30.0, 0.0))
      "tap" => Hand.finger.click_at(tab, spot)
      "slip" => Hand.finger.click_at(tab, spot + Vector(15.0, -12.0))
      "key" => tab.press(key)
      "enter" => tab.press_in(button, "enter")
      else => wait(1ms * (step.to_int() else panic("there's no such step")))
    }
  }
}

const acting_once = [
  "click click",
  "click 500 click",
  "tap 250 tap",
  "tap 150 slip",
  "click 200 click 200 click",
]

const acting_twice = [
  "click 501 click", "tap 501 tap", "click 300 click 300 click", "click 501 click 300 click",
  "click aside", "key key", "enter enter", "click key", "key click", "enter click",
  "click click enter", "click key click",
]

test "at any rhythm, only a quick click on the same spot counts as part of the first" {
  set_time_limit(4m)
  key = each("w", "z")
  (once, twice) = if key == "w" { ("21.0 s", "23.0 s") } else { ("21.0 s", "12.0 s") }
  tab = stop_on_a_tank()
  for steps in acting_once[..] + acting_twice {
    if text_of(tab, ".countdown") == "12.0 s" {
      for step in ["k", "k", "w"] { tab.press(step) }
    }

    tab.press("r")
    wait(750ms)
    work_button(tab, key, steps)
    expected = if acting_once.has(steps) { once } else { twice }
    expect (steps, text_of(tab, ".countdown")) == (steps, expected)
  }
}

test "every quick click counts on the other buttons, and on Undo kick when it already read that" {
  set_time_limit(2m)
  tab = stop_on_a_tank()
  for button in ["Play", "Faster", "Log", "Sound"] {
    tab.focus(button)
    before = shown(tab)
    tab.double_click(button)
    expect shown(tab) == before
  }

  // She kicks across to another tank, and then kicks off that.
  tab.press("k")
  for _ in 0..10 { tab.press("right") }
  for key in ["k", "w", "k", "k"] { tab.press(key) }
  tab.double_click("Undo kick")
  expect text_of(tab, ".countdown") == "12.0 s" and tab.is_disabled("Undo kick")
}

test "a tap on Wait it out repeats one that a second finger made during a drag" {
  set_time_limit(2m)
  tab = stop_on_a_tank()
  drag_a_finger(tab)
  tab.finger_down("Wait it out", 20.0, 20.0, finger: 2)
  tab.finger_up(finger: 2)
  tab.finger_up()
  tab.finger_down("Wait it out", 20.0, 20.0)
  tab.finger_up()
  expect readings(tab) == after_one_wait
}

test "a double click on Try again picks no burst, and leaves the walk to be brought back" {
  set_time_limit(2m)
  tab = open_game()
  for _ in 0..4 { tab.press("w") }
  expect text_of(tab, ".outcome, .totals") == "Too much sun | 1:41 outside · 100.2 mSv · 0 kicks"
  log = text_of(tab, ".log")
  Hand.mouse.double_click_at(tab, middle_of(tab.bounding_box("Try again")))
  wait(1s)
  expect text_of(tab, "aside h2, .countdown") == "1. First Push | 20.0 s"
  expect picked(tab) == "" and tab.is_enabled("Undo restart")
  tab.press("z")
  expect text_of(tab, ".log") == log
}

test "a click in a dialog counts, however soon it follows a double click on that spot" {
  set_time_limit(2m)
  tab = stop_on_a_tank()
  spot = middle_of(tab.bounding_box("Wait it out"))
  Hand.mouse.double_click_at(tab, spot)
  tab.press_in("How to play", "enter")
  expect tab.is_visible(css("dialog"))
  Hand.mouse.click_at(tab, spot)
  expect not tab.is_visible(css("dialog")) and readings(tab) == after_one_wait
}
