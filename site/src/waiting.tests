// Wait it out, and its key.
import test_tabs { BrowserTab, css, wait }
import ./player {
  aim_for_the_airlock, click_on, drag_a_finger, drag_by, head_home_in_first_push, open_game,
  open_on_a_tank, peek_at_log, picked, point_to, stop_on_a_tank, text_of,
}
import ./rules/vector { Vector }

with test_tabs

// She's on the tank on tick 1440, has made no kick, and the clock is stopped.
fn expect_first_burst_waited_out(tab: BrowserTab) {
  wait(1s)
  expect text_of(tab, ".forecast h3, .countdown") == "Burst 2 of 4 begins in | 21.0 s"
  expect text_of(tab, ".vitals .gauge") == "Dose 0.0 mSv of 100 | Air 1:36"
  expect text_of(tab, ".verdict") == "As things stand, she takes 24.0 mSv."
  expect tab.is_visible("Play") and tab.is_disabled("Undo kick")
  expect peek_at_log(tab) == "0:24 outside · 0.0 mSv · 0 kicks | 0:20 Class C burst: 0.0 mSv"
  tab.press("l")
  expect text_of(tab, ".replay .muted") == "0:24"
  for (position, time) in [("0", "0:00"), ("60", "0:15"), ("95", "0:23")] {
    tab.type("Replay", position)
    expect text_of(tab, ".replay .muted") == time
  }
}

test "W jumps to the end of the next burst, and the log covers the skipped time" {
  set_time_limit(2m)
  tab = stop_on_a_tank()
  tab.press("w")
  expect_first_burst_waited_out(tab)
}

test "she carries on crawling through a jump" {
  set_time_limit(2m)
  tab = open_game()
  click_on(tab, Vector(17.0, 0.0))
  tab.press("w")
  expect_first_burst_waited_out(tab)
}

test "during a burst, the button jumps to its end and leaves Faster as it was" {
  set_time_limit(2m)
  is_hurried = each(false, true)
  tab = open_on_a_tank()
  wait(14s)
  expect text_of(tab, ".forecast h3, .countdown") == "Burst 1 of 4 ends in | 2.0 s"
  if is_hurried { tab.click("Faster") }
  tab.click("Wait it out")
  expect tab.attribute("Faster", "aria-pressed") == "{is_hurried}"
  expect_first_burst_waited_out(tab)
}

test "a jump lowers an aim without kicking, even if the drag is let go afterward" {
  set_time_limit(2m)
  tab = stop_on_a_tank()
  if each("keys", "drag") == "keys" {
    aim_for_the_airlock(tab)
    tab.press("w")
  } else {
    drag_by(tab, Vector(9.0, 6.0))
    tab.press("w")
    point_to(tab, Vector(5.0, 20.0))
    tab.pointer_up()
  }

  expect_first_burst_waited_out(tab)
}

test "a second finger can tap the button during a drag, and lifting the first makes no kick" {
  set_time_limit(2m)
  tab = stop_on_a_tank()
  drag_a_finger(tab)
  expect tab.has_text(css(".verdict"), "With this kick")
  tab.finger_down("Wait it out", 20.0, 20.0, finger: 2)
  tab.finger_up(finger: 2)
  tab.finger_up()
  expect_first_burst_waited_out(tab)
}

test "a held arrow key neither steers her through a jump nor starts the clock after it" {
  set_time_limit(2m)
  tab = open_game()
  tab.key_down("left")
  click_on(tab, Vector(17.0, 0.0))
  tab.key_down("w")
  for key in ["w", "left"] {
    tab.key_repeat(key)
    tab.key_up(key)
  }

  expect_first_burst_waited_out(tab)
}

test "with a burst picked, W jumps to the end of that one" {
  set_time_limit(2m)
  tab = open_game()
  click_on(tab, Vector(-0.4, -9.5))
  tab.press("3")
  expect picked(tab) == "3"
  tab.press("w")
  expect text_of(tab, ".forecast h3, .countdown") == "Burst 4 of 4 begins in | 23.0 s"
  expect picked(tab) == ""
  expect peek_at_log(tab).split_text(" | ").list() == [
    "1:17 outside · 0.0 mSv · 0 kicks", "0:20 Class C burst: 0.0 mSv",
    "0:45 Class C burst: 0.0 mSv", "1:12 Class M burst: 0.0 mSv",
  ]
}

test "she makes her kick during a jump, and Z then takes it back" {
  set_time_limit(2m)
  tab = stop_on_a_tank()
  tab.press("k")
  for _ in 0..10 { tab.press("right") }
  for key in ["k", "w"] { tab.press(key) }
  expect peek_at_log(tab).split_text(" | ").list() == [
    "0:24 outside · 0.0 mSv · 1 kick",
    "0:09 Kick 1: 3.0 m/s, tank 1.0 m/s back",
    "0:12 Caught a tank",
    "0:20 Class C burst: 0.0 mSv",
  ]

  tab.press("z")
  expect text_of(tab, ".countdown") == "12.0 s"
  tab.press("k")
  expect tab.has_text(css(".verdict"), "With this kick")
}

test "a jump stops where she gets home, and her score is saved" {
  set_time_limit(2m)
  tab = open_on_a_tank()
  head_home_in_first_push(tab)
  tab.press("p")
  wait(500ms)
  expect text_of(tab, ".finish") == "Safely inside at 0:36"
  tab.press("w")
  entries = tab.texts(css(".entries li"))
  expect entries.last() == "0:36 Safely inside" and entries.count(it => it.contains("burst")) == 1
  expect text_of(tab, ".earned span") == "Get home | Under 0:40" and tab.is_disabled("Wait it out")
  tab.reload()
  tab.click("Missions")
  expect text_of(tab, ".missions .earned span") == "Get home | Under 0:40"
}

test "it's disabled while the log shows, and after the all clear" {
  set_time_limit(4m)
  tab = stop_on_a_tank()
  tab.press("l")
  shown = tab.screen()
  tab.press("w")
  expect tab.is_disabled("Wait it out") and tab.screen() == shown
  for key in ["l", "f", "p"] { tab.press(key) }
  wait(24s)
  expect text_of(tab, ".vitals .gauge") == "Dose 69.0 mSv of 100 | Air 0:40"
  tab.press("w")
  after = "All clear | Dose 69.0 mSv of 100 | Air 0:14"
  expect text_of(tab, ".countdown, .vitals .gauge") == after and tab.is_disabled("Wait it out")
  tab.press("w")
  wait(1s)
  expect text_of(tab, ".countdown, .vitals .gauge") == after

  // Nor does W stop the clock now.
  for key in ["p", "w"] { tab.press(key) }
  wait(1s)
  expect text_of(tab, ".air") == "Air 0:11"
}

test "in the open, a jump costs her the dose that was foretold" {
  set_time_limit(2m)
  tab = stop_on_a_tank()
  foretold = text_of(tab, ".cost")
  expect foretold == "0.0 mSv | 24.0 mSv | 45.0 mSv | 0.0 mSv"
  for dose in ["0.0", "24.0", "69.0", "69.0"] {
    tab.click("Wait it out")
    expect text_of(tab, ".dose") == "Dose {dose} mSv of 100" and text_of(tab, ".cost") == foretold
    wait(750ms)
  }

  // The keys still work, though the button that has the focus is now disabled.
  expect peek_at_log(tab).contains("0:45 Class C burst: 24.0 mSv | 1:12 Class M burst: 45.0 mSv")
}

test "a jump ends the offer of Undo restart" {
  tab = open_game()
  for key in ["w", "r"] { tab.press(key) }
  expect tab.is_enabled("Undo restart")
  tab.press("w")
  expect tab.is_disabled("Undo kick") and text_of(tab, ".air") == "Air 1:36"
}

test "How to play explains it, and W does nothing while that's open" {
  tab = open_game()
  tab.click("How to play")
  expect tab.has_text(css(".help dl:not(.shortcuts)"), "Wait it out, or W, jumps")
  tab.press("w")
  tab.click("Close")
  expect text_of(tab, ".countdown") == "20.0 s"
}
