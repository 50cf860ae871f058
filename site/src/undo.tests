// What Z and the undo button bring back.
import test_tabs { BrowserTab, css, wait }
import ./player {
  choose_mission, click_on, kick_by, open_game, open_on_a_tank, peek_at_log, point_to, text_of,
}
import ./rules/vector { Vector }

with test_tabs

// She can only aim from a tank.
fn is_on_a_tank(tab: BrowserTab) -> Bool {
  tab.press("k")
  is_aiming = tab.has_text(css(".verdict"), "With this kick")
  tab.press("escape")
  is_aiming
}

test "Z brings back the walk that was left, with its log and its kick still to take back" {
  set_time_limit(2m)
  tab = open_on_a_tank()
  kick_by(tab, Vector(8.0, 6.0))
  wait(4s)
  expect text_of(tab, ".countdown") == "8.0 s"
  tab.press("f")
  tab.press("r")
  expect text_of(tab, ".countdown") == "20.0 s" and tab.is_enabled("Undo restart")
  expect tab.has_text(css(".radio"), "Undo restart")
  tab.press("r")
  tab.press("f")
  tab.press("z")
  wait(1s)
  expect text_of(tab, ".countdown") == "8.0 s"
    and tab.attribute("Faster", "aria-pressed") == "false"
  expect peek_at_log(tab, ".totals") == "0:12 outside · 0.0 mSv · 1 kick"
  expect tab.is_enabled("Undo kick") and not tab.has_text(css(".radio"), "Undo restart")
  tab.press("z")
  expect text_of(tab, ".countdown") == "12.0 s" and is_on_a_tank(tab)
}

test "choosing any mission can be undone, even after a click that was refused" {
  set_time_limit(2m)
  tab = open_on_a_tank()
  choose_mission(tab, each("1. First Push", "2. The Broken Wheel"))
  click_on(tab, Vector(26.0, 8.0))
  expect tab.is_visible("No handholds lead there. Kick across from a tank.")
  wait(1s)
  tab.press("z")
  expect text_of(tab, "aside h2") == "1. First Push"
  expect text_of(tab, ".countdown") == "12.0 s" and is_on_a_tank(tab)
}

test "the offer ends once she takes an order, or the clock has run" {
  set_time_limit(2m)
  tab = open_on_a_tank()
  choose_mission(tab, "2. The Broken Wheel")
  expect tab.is_enabled("Undo restart")
  if each(true, false) {
    click_on(tab, Vector(6.9, -4.0))
  } else {
    tab.press("p")
    wait(250ms)
  }

  expect tab.is_disabled("Undo kick") and not tab.has_text(css(".radio"), "Undo restart")
  tab.press("z")
  expect text_of(tab, "aside h2") == "2. The Broken Wheel" and tab.is_visible("Pause")
}

test "a walk that isn't under way is never kept, and nothing outlasts a reload" {
  set_time_limit(2m)
  tab = open_game()
  tab.click("Restart")
  expect tab.is_disabled("Undo kick")
  click_on(tab, Vector(0.0, 8.0))
  tab.click("Restart")
  expect tab.is_enabled("Undo restart")
  tab.reload()
  expect tab.is_disabled("Undo kick")
}

const scrambling = "She's scrambling round the tank to kick."

// She has to get round the tank for this kick.
fn open_on_a_scramble() -> BrowserTab {
  tab = open_on_a_tank()
  kick_by(tab, Vector(-12.0, 0.0))
  wait(250ms)
  expect text_of(tab, ".radio") == scrambling
  tab
}

test "a kick that was called off isn't there to take back" {
  set_time_limit(2m)
  tab = open_on_a_scramble()
  click_on(tab, Vector {})
  wait(3s)
  expect text_of(tab, ".countdown") == "8.8 s" and tab.is_disabled("Undo kick")
  tab.press("z")
  wait(1s)
  expect peek_at_log(tab, ".totals") == "0:12 outside · 0.0 mSv · 0 kicks"
}

test "a kick that she's still scrambling to make can be taken back" {
  set_time_limit(2m)
  tab = open_on_a_scramble()
  tab.press("z")
  wait(1s)
  expect text_of(tab, ".countdown") == "12.0 s" and is_on_a_tank(tab)
  expect tab.is_disabled("Undo kick")
}

test "Z skips a kick that was called off, and takes back the one before it" {
  set_time_limit(2m)
  tab = open_on_a_tank()
  kick_by(tab, Vector(9.0, 6.0))
  tab.press("f")
  wait(1s)
  click_on(tab, Vector(12.0, 17.0))
  wait(3s)
  tab.press("f")
  kick_by(tab, Vector(14.0, 12.0))
  wait(250ms)
  expect text_of(tab, ".radio") == scrambling
  click_on(tab, Vector(26.3, 9.6))
  wait(1s)
  expect peek_at_log(tab, ".totals").ends_with("1 kick")
  tab.press("z")
  expect peek_at_log(tab, ".totals") == "0:08 outside · 0.0 mSv · 0 kicks"
    and tab.is_disabled("Undo kick")
}

test "an arrow key that's held for an aim doesn't lose the walk when Restart is clicked" {
  set_time_limit(2m)
  tab = open_on_a_tank()
  tab.press("k")
  tab.key_down("left")
  tab.click("Restart")
  tab.key_repeat("left")
  tab.key_up("left")
  tab.press("z")
  expect text_of(tab, ".countdown") == "12.0 s"
}

test "nothing that's held from before starting over gives the new walk an order" {
  set_time_limit(4m)
  held = each("pointer", "arrow")
  tab = open_on_a_tank()
  kick_by(tab, Vector(-10.0, -20.0))
  tab.press("f")
  wait(4s)
  for way in ["r", "Restart", "Try again", "2. The Broken Wheel"] {
    if held == "arrow" {
      tab.key_down("left")
    } else {
      point_to(tab, Vector {})
      tab.pointer_down()
    }

    match way {
      "r" => tab.press(way)
      "Restart" | "Try again" => tab.press_in(way, "enter")
      else => {
        tab.press_in("Missions", "enter")
        tab.press_in(way, "enter")
      }
    }

    if held == "arrow" {
      tab.key_repeat("left")
      tab.key_up("left")
    } else {
      tab.pointer_up()
    }

    wait(500ms)
    tab.press("z")
    expect (way, text_of(tab, ".outcome")) == (way, "Drifted away")
  }
}
