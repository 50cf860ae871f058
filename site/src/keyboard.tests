import test_tabs { BrowserTab, css, role, wait }
import ./player { click_on, drag_by, open_game, open_on_a_tank, point_to, stop_on_a_tank, text_of }
import ./rules/vector { Vector }

with test_tabs

test "the keys alone crawl out to a tank, aim and kick" {
  set_time_limit(2m)
  tab = open_game()
  tab.press("k")
  expect tab.is_visible("A truss is too frail to kick. Crawl onto a tank first.")
  tab.key_down("right")
  wait(5s)
  tab.key_up("right")
  tab.press("k")
  tab.press("up")
  wait(1s)
  expect text_of(tab, ".countdown") == "15.0 s" and tab.has_text(css(".verdict"), "With this kick")
  expect tab.is_disabled("Undo kick")
  tab.press("k")
  wait(1s)
  expect text_of(tab, ".countdown") == "14.0 s" and tab.is_enabled("Undo kick")
}

test "the arrow keys make an aimed kick gentler, and turn it" {
  set_time_limit(2m)
  tab = open_on_a_tank()
  drag_by(tab, Vector(-10.0, -20.0))
  expect text_of(tab, ".radio") == "She'd miss everything, and drift away!"
  expect text_of(tab, ".verdict") == "With this kick, she drifts away."
  for _ in 0..8 { tab.press("right") }
  hard = flight_seconds(tab)
  tab.press("down")
  expect flight_seconds(tab) > hard
}

fn flight_seconds(tab: BrowserTab) -> F64 {
  said = text_of(tab, ".radio")
  rest = said.strip_prefix("She'll catch a truss in ") else panic("she won't catch a truss")
  rest.cut(' ').0.to_float() else panic("the radio gave no time")
}

test "Escape calls off a drag for good" {
  set_time_limit(2m)
  tab = open_on_a_tank()
  drag_by(tab, Vector(5.0, 0.0))
  tab.press("escape")
  point_to(tab, Vector(5.0, 20.0))
  tab.pointer_up()
  wait(1s)
  expect text_of(tab, ".countdown") == "11.0 s" and tab.is_disabled("Undo kick")
}

test "holding K down aims, and doesn't go on to kick" {
  set_time_limit(2m)
  tab = open_on_a_tank()
  tab.key_down("k")
  tab.key_repeat("k")
  expect tab.has_text(css(".verdict"), "With this kick") and tab.is_disabled("Undo kick")
}

// One key is always let go before the other, which leaves her a new way to go.
test "letting go of two arrow keys doesn't start a clock that has been stopped" {
  tab = open_game()
  tab.key_down("up")
  tab.key_down("down")
  tab.press("r")
  if each(false, true) { tab.click("Missions") }
  tab.key_up("up")
  tab.key_up("down")
  wait(2s)
  expect text_of(tab, ".countdown") == "20.0 s"
}

test "after a click on Wait it out, Escape lowers an aim and K only raises another" {
  set_time_limit(2m)
  tab = open_game()
  tab.resize(1280, 800)
  click_on(tab, Vector(17.0, 0.0))
  tab.click("Wait it out")
  tab.press("k")
  wait(1s)
  tab.press("escape")
  expect text_of(tab, ".verdict") == "As things stand, she takes 24.0 mSv."
  tab.press("k")
  wait(2s)
  expect text_of(tab, ".verdict") == "With this kick, she takes 24.0 mSv."
  expect text_of(tab, ".countdown") == "21.0 s" and tab.is_visible("Play")
  tab.press("l")
  expect text_of(tab, ".totals") == "0:24 outside · 0.0 mSv · 0 kicks"
}

test "one Escape lowers an aim while the mouse rests on a button" {
  set_time_limit(2m)
  tab = stop_on_a_tank()
  tab.press("k")
  tab.hover("Faster")
  wait(2s)
  expect tab.is_visible(role(:tooltip))
  tab.press("escape")
  expect text_of(tab, ".countdown, .verdict") == "12.0 s | As things stand, she's safe."
  expect not tab.is_visible(role(:tooltip))
}

const controls = [
  "Missions",
  "How to play",
  "Sound",
  "Play",
  "Faster",
  "Wait it out",
  "Restart",
  "Log",
  "2 C at 0:45 for 4 s",
]

test "wherever the mouse and the focus are, she never makes a kick that Escape called off" {
  set_time_limit(4m)
  way = each("keys, mouse", "keys, focus", "drag, focus")
  tab = stop_on_a_tank()
  for control in controls {
    if way == "drag, focus" { drag_by(tab, Vector(9.0, 6.0)) } else { tab.press("k") }
    if way == "keys, mouse" { tab.hover(control) } else { tab.focus(control) }
    wait(500ms)
    expect tab.has_text(css(".verdict"), "With this kick")
    tab.press("escape")
    if way == "drag, focus" { tab.pointer_up() }
    expect (control, text_of(tab, ".verdict")) == (control, "As things stand, she's safe.")
    expect tab.is_disabled("Undo kick")
  }
}

test "with a dialog open, one Escape closes that, and the next lowers the aim" {
  set_time_limit(2m)

  // The dialog opens before the tooltip is due, or after.
  rest = each(100ms, 500ms)
  tab = stop_on_a_tank()
  tab.press("k")
  for opener in ["Missions", "How to play"] {
    tab.hover("Faster")
    wait(rest)
    tab.press_in(opener, "enter")
    wait(500ms)
    tab.press("escape")
    expect not tab.is_visible(css("dialog")) and tab.has_text(css(".verdict"), "With this kick")
    tab.hover(css("canvas"))
  }

  tab.press("escape")
  expect text_of(tab, ".verdict") == "As things stand, she's safe."
}

test "the arrow keys can't take a kick below her gentlest, or above her hardest" {
  set_time_limit(2m)
  (key, logged) = each(
    ("down", "0:08 Kick 1: 1.5 m/s, tank 0.5 m/s back"),
    ("up", "0:08 Kick 1: 6.0 m/s, tank 2.0 m/s back | 0:09 Caught a truss"),
  )

  tab = stop_on_a_tank()
  tab.press("k")
  for _ in 0..20 { tab.press(key) }
  tab.press("k")
  wait(2s)
  tab.press("l")
  expect text_of(tab, ".entries li") == logged
}

test "hiding the tab lowers an aim, and stops the clock" {
  set_time_limit(2m)
  tab = open_on_a_tank()
  tab.press("k")
  expect tab.has_text(css(".verdict"), "With this kick")
  tab.hide()
  wait(5s)
  tab.show()
  wait(2s)
  expect text_of(tab, ".countdown, .verdict") == "12.0 s | As things stand, she's safe."
  expect tab.is_visible("Play")
}

test "an arrow key is left to the browser while Ctrl or Alt is held" {
  tab = open_game()
  for keys in ["ctrl+right", "alt+up"] { tab.press(keys) }
  wait(1s)
  expect text_of(tab, ".countdown") == "20.0 s"
  tab.press("right")
  wait(1s)
  expect text_of(tab, ".countdown") == "19.0 s"
}
