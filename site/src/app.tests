import test_tabs { css, wait }
import ./player { choose_mission, click_on, color_of, open_game, text_of }
import ./rules/vector { Vector }

with test_tabs

test "a tank's shadow falls away from the sun" {
  tab = open_game()
  expect color_of(tab, Vector(34.0, 1.0)).b == 14
  expect color_of(tab, Vector(-33.0, 1.0)).b > 50
}

test "the clock waits for her first move" {
  tab = open_game()
  wait(2s)
  expect text_of(tab, ".forecast h3") == "Burst 1 of 4 begins in"
  expect text_of(tab, ".countdown") == "20.0 s"
  expect text_of(tab, ".gauge") == "Dose 0.0 mSv of 100 | Air 2:00 | Antenna 5.0 s of work"
  expect tab.has_text(css(".radio"), "Click a blue tank")
  click_on(tab, Vector(0.0, 8.0))
  wait(3s)
  expect text_of(tab, ".countdown") == "17.0 s" and text_of(tab, ".air") == "Air 1:57"
}

test "a click across a gap is explained, and doesn't start the clock" {
  tab = open_game()
  click_on(tab, Vector(28.0, 0.0))
  wait(1s)
  expect tab.is_visible("No handholds lead there. Kick across from a tank.")
  expect text_of(tab, ".countdown") == "20.0 s"
}

test "the burst comes when the countdown ends, and costs what was forecast" {
  set_time_limit(2m)
  tab = open_game()
  expect tab.is_visible("Class C at 0:20 · 4 s · 6 mSv/s")
  click_on(tab, Vector(-8.0, 0.0))
  wait(19_750ms)
  expect text_of(tab, ".countdown") == "0.3 s" and text_of(tab, ".dose") == "Dose 0.0 mSv of 100"
  expect color_of(tab, Vector(10.0, -43.0)).r < 80
  wait(500ms)
  expect text_of(tab, ".forecast h3") == "Burst 1 of 4 ends in"
  expect color_of(tab, Vector(10.0, -43.0)).r > 150
  wait(5s)
  expect text_of(tab, ".forecast h3") == "Burst 2 of 4 begins in"
  expect text_of(tab, ".dose") == "Dose 24.0 mSv of 100"
}

test "the help opens, and Escape closes it" {
  tab = open_game()
  tab.click("How to play")
  expect tab.is_visible("Stop aiming")
  tab.press("escape")
  expect not tab.is_visible("Stop aiming")
}

test "the sound stays off after a reload" {
  tab = open_game()
  expect tab.attribute("Sound", "aria-pressed") == "true"
  tab.click("Sound")
  tab.reload()
  expect tab.attribute("Sound", "aria-pressed") == "false"
}

test "the radio stops telling her to take cover once she has" {
  set_time_limit(2m)
  tab = open_game()
  tab.press("f")
  tab.click("Play")
  wait(6750ms)
  tab.press("f")
  expect text_of(tab, ".verdict") == "She's exposed!"
  click_on(tab, Vector(6.0, 0.0))
  wait(2500ms)
  expect text_of(tab, ".verdict") == "She's in shade."
  expect text_of(tab, ".radio") == "She'll be safe for this burst if you leave her be."
}

test "random use never breaks the page" {
  set_time_limit(3m)
  open_game().run_random_steps(60)
}

test "the legend and the help both explain every mark" {
  tab = open_game()
  legend = text_of(tab, "aside .legend li")
  for word in [
    "arc", "shadow", "Green", "diamonds", "dashed tank", "band", "ringed", "crossed", "flag",
    "joins a name",
  ] {
    expect legend.contains(word)
  }

  tab.click("How to play")
  expect text_of(tab, ".help .legend li") == legend
}

test "README.md's example gives its readings, however slowly it's followed" {
  set_time_limit(4m)
  pause = each(0s, 3m)
  tab = open_game()

  // Frames do nothing while the clock is stopped, so there needn't be many.
  tab.set_frame_rate(1)
  choose_mission(tab, "1. First Push")
  wait(pause + 250ms)
  expect text_of(tab, ".countdown, .verdict, .finish")
    == "20.0 s | As things stand, she takes 24.0 mSv. | Too much sun at 1:41"
  for (key, shown) in [
    ("2", "20.0 s | Dose 0.0"), ("w", "23.0 s | Dose 48.0"), ("r", "20.0 s | Dose 0.0"),
    ("f", "20.0 s | Dose 0.0"),
  ] {
    tab.press(key)
    wait(pause)
    expect text_of(tab, ".countdown, .dose") == "{shown} mSv of 100"
  }

  tab.set_frame_rate(4)
  wait(1s)
  click_on(tab, Vector(17.0, 0.0))
  wait(1s)
  if pause > 0s {
    tab.hide()
    wait(pause)
    tab.show()
    tab.press("p")
  }

  wait(39_500ms)
  expect text_of(tab, ".outcome, .totals, .entries li:first-child")
    == "Out of air | 2:00 outside · 69.0 mSv · 0 kicks | 0:20 Class C burst: 0.0 mSv"
}
