// Picking a later burst, by its row, its arc or its key.
import random
import test_tabs { BrowserTab, css, wait }
import ./player {
  aim_for_the_airlock, click_on, drag_a_finger, kick_by, open_game, picked, row, stop_on_a_tank,
  text_of,
}
import ./rules/blueprint { at }
import ./rules/vector { Vector }

with test_tabs

// The middles of the first mission's arcs, in degrees round from where the sun starts.
const bearings = [66.0, 141.0, 223.5, 309.0]

fn pick_by(tab: BrowserTab, way: Str, number: Int) {
  match way {
    "row" => tab.click(row(number))
    "arc" => click_on(tab, at(40.0, bearings[number - 1]))
    else => tab.press("{number}")
  }
}

test "a later burst is picked, and picking it again or picking the next one clears that" {
  set_time_limit(2m)
  way = each("row", "arc", "key")
  tab = open_game()
  for (number, expected) in [(1, ""), (2, "2"), (4, "4"), (4, ""), (3, "3"), (1, "")] {
    pick_by(tab, way, number)
    expect picked(tab) == expected
  }

  wait(1s)
  expect text_of(tab, ".countdown") == "20.0 s"
}

test "a click between two arcs picks nothing, and a key that's held picks once" {
  tab = open_game()
  click_on(tab, at(40.0, 180.0))
  expect picked(tab) == ""
  tab.key_down("2")
  tab.key_repeat("2")
  expect picked(tab) == "2"
}

test "a pick clears as its burst becomes the next, and one that's over can't be picked" {
  set_time_limit(2m)
  tab = stop_on_a_tank()
  aim_for_the_airlock(tab)
  tab.press("2")
  tab.press("k")
  wait(15_750ms)
  expect text_of(tab, ".forecast h3") == "Burst 1 of 4 ends in" and picked(tab) == "2"
  wait(250ms)
  expect text_of(tab, ".forecast h3") == "Burst 2 of 4 begins in" and picked(tab) == ""
  for key in ["1", "5"] { tab.press(key) }
  expect picked(tab) == ""
  tab.press("3")
  for key in ["1", "5"] { tab.press(key) }
  pick_by(tab, "arc", 1)
  expect picked(tab) == "3" and tab.is_disabled(css(".when", text: "1 C at 0:20 for 4 s"))
}

test "a pick ends no offer, clears with a restart or its undo, and lasts through Z and the log" {
  set_time_limit(2m)
  tab = stop_on_a_tank()
  tab.press("2")
  tab.press("r")
  expect picked(tab) == ""
  pick_by(tab, "arc", 3)
  wait(500ms)
  expect picked(tab) == "3" and text_of(tab, ".countdown") == "20.0 s"
  expect tab.is_enabled("Undo restart")
  tab.press("z")
  expect text_of(tab, ".countdown") == "12.0 s" and picked(tab) == ""
  tab.press("3")
  kick_by(tab, Vector(9.0, 6.0))
  wait(1s)
  tab.press("z")
  expect text_of(tab, ".countdown") == "12.0 s" and picked(tab) == "3"
  tab.press("l")
  tab.press("4")
  pick_by(tab, "arc", 2)
  tab.press("l")
  expect picked(tab) == "3"
  tab.press("3")
  expect picked(tab) == ""
}

test "picking by row or key leaves an aim as it is" {
  set_time_limit(2m)
  tab = stop_on_a_tank()
  aim_for_the_airlock(tab)
  shown = text_of(tab, "aside, .radio")
  pick_by(tab, each("row", "key"), 2)
  expect picked(tab) == "2" and text_of(tab, "aside, .radio") == shown
}

test "a key or a second finger picks in the middle of a drag, which goes on to kick" {
  set_time_limit(2m)
  tab = stop_on_a_tank()
  drag_a_finger(tab)
  tab.press("3")
  expect picked(tab) == "3"
  tab.finger_down(row(2), 200.0, 15.0, finger: 2)
  tab.finger_up(finger: 2)
  expect picked(tab) == "2" and tab.has_text(css(".verdict"), "With this kick")
  tab.finger_up()
  expect picked(tab) == "2" and tab.is_enabled("Undo kick")
}

// She crawls to a tank, kicks off it and is caught out by the first burst.
fn log_after_looking(picks: Int) -> Text {
  var dice = random.new(5)
  tab = open_game()
  tab.press("f")
  for step in 0..12 {
    for _ in 0..picks {
      pick_by(tab, ["row", "arc", "key"][dice.below(3)], 2 + dice.below(3))
    }

    if step == 0 { click_on(tab, Vector(17.0, 0.0)) }
    if step == 4 { kick_by(tab, Vector(9.0, -6.0)) }
    wait(750ms)
  }

  tab.press("l")
  shown = text_of(tab, ".log")
  tab.close()
  shown
}

test "the same orders on the same ticks give the same log, whatever is picked" {
  set_time_limit(4m)
  unseen = log_after_looking(0)
  expect unseen.contains("0:27 outside") and unseen.contains("Kick 1")
  expect log_after_looking(2) == unseen
}

test "the keys still work once the row that has the focus is over" {
  set_time_limit(2m)
  tab = open_game()
  for key in ["f", "p"] { tab.press(key) }
  tab.click(row(1))
  wait(8250ms)
  tab.press("3")
  expect text_of(tab, ".forecast h3") == "Burst 2 of 4 begins in" and picked(tab) == "3"
}
