import test_tabs { css, wait }
import ./player { click_on, kick_by, open_game, open_on_a_tank, stop_on_a_tank, text_of }
import ./rules/vector { Vector }

with test_tabs

test "the log holds the clock and takes no orders, until it's closed" {
  tab = open_game()
  tab.click("Log")
  click_on(tab, Vector(0.0, 8.0))
  wait(1s)
  expect tab.is_visible("Nothing has happened yet.")
  tab.click("Log")
  wait(1s)
  expect text_of(tab, ".countdown") == "20.0 s"
}

test "a kick that loses her opens the log, and can be taken back" {
  set_time_limit(2m)
  tab = open_on_a_tank()
  kick_by(tab, Vector(-10.0, -20.0))
  tab.press("f")
  wait(4s)
  expect text_of(tab, ".outcome") == "Drifted away"
  expect text_of(tab, ".entries div") == "Kick 1: 6.0 m/s, tank 2.0 m/s back | Drifted away"
  tab.click("Undo kick")
  expect text_of(tab, ".countdown") == "12.0 s"
}

test "a tank of four bladders is logged as going back a quarter as fast as she flies" {
  set_time_limit(2m)
  tab = open_game()
  tab.press("f")
  click_on(tab, Vector(-3.5, -18.0))
  wait(4s)
  kick_by(tab, Vector(0.0, -10.0))
  wait(1s)
  tab.click("Log")
  expect tab.texts(css(".entries div"))[0] == "Kick 1: 4.0 m/s, tank 1.0 m/s back"
}

test "reading the help with the log open doesn't stop a clock that was running" {
  set_time_limit(2m)
  tab = open_game()
  tab.click("Play")
  tab.press("l")
  tab.click("How to play")
  tab.click("Close")
  tab.press("l")
  wait(2s)
  expect text_of(tab, ".countdown") == "18.0 s"
}

test "whatever is done with the log open, short of a restart or an undo, it leaves the clock be" {
  set_time_limit(2m)
  tab = open_game()
  is_running = each(false, true)
  if is_running { tab.click("Play") }
  var seconds_left = 20
  for act in [
    "p", "k", "escape", "left", "z", "station", "Sound", "Missions", "How to play", "away",
  ] {
    tab.press("l")
    match act {
      "station" => click_on(tab, Vector(0.0, 8.0))
      "Sound" => tab.click(act)
      "Missions" | "How to play" => {
        tab.click(act)
        tab.click("Close")
      }
      "away" => {
        tab.hide()
        tab.show()
      }
      else => tab.press(act)
    }

    wait(500ms)
    tab.press("l")
    wait(1s)
    if is_running { seconds_left -= 1 }
    expect (act, text_of(tab, ".countdown")) == (act, "{seconds_left}.0 s")
  }
}

test "when her air runs out, the log says so and offers no next mission" {
  set_time_limit(2m)
  tab = stop_on_a_tank()
  for key in ["w", "w", "w", "w", "p"] { tab.press(key) }
  wait(15s)
  expect text_of(tab, ".outcome, .totals") == "Out of air | 2:00 outside · 69.0 mSv · 0 kicks"
  expect text_of(tab, ".log button") == "Try again"
  expect text_of(tab, ".radio")
    == "Her air lasts for one lap of the sun. Kicking is faster than crawling."
}
