// The game runs the same ticks however often the screen is drawn.
import test_tabs { wait }
import ./pair { open_pair }
import ./player { click_on, open_game, text_of }
import ./rules/vector { Vector }

with test_tabs

// In the open, each tick of the first burst adds 0.1 mSv, so the gauge counts them one by one.
test "at any frame rate, a kick and a burst go tick for tick as the rules have them" {
  set_time_limit(4m)
  var pair = open_pair(:first_push)
  pair.tab.press("f")
  pair.give(:crawl(:handle(0, 1)))
  pair.play_to(1080, ticks_a_second: 180)
  pair.tab.press("f")
  pair.tab.set_frame_rate(each(7, 60, 144))
  pair.give(:kick(Vector(1.0, -3.0)))
  pair.play_to(1200)
  expect text_of(pair.tab, ".dose") == "Dose 0.1 mSv of 100"
  expect text_of(pair.tab, ".forecast h3") == "Burst 1 of 4 ends in"

  pair.tab.press("f")
  pair.play_to(1380, ticks_a_second: 180)
  expect text_of(pair.tab, ".dose") == "Dose 18.1 mSv of 100"
}

// She waits in shade for the first burst, and then crawls out of it for two seconds.
fn dose_from_holding_a_key(frame_rate: Int) -> Text {
  tab = open_game()
  tab.press("f")
  click_on(tab, Vector(6.0, 0.0))
  wait(7s)
  tab.press("f")
  tab.set_frame_rate(frame_rate)
  tab.key_down("left")
  wait(2s)
  dose = text_of(tab, ".dose")
  tab.close()
  dose
}

test "a held arrow key takes her out of the shade on the same tick at any frame rate" {
  set_time_limit(4m)
  slow = dose_from_holding_a_key(4)
  expect slow != "Dose 0.0 mSv of 100" and dose_from_holding_a_key(75) == slow
}

test "below four frames a second, the game slows down" {
  tab = open_game()
  tab.set_frame_rate(2)
  wait(1s)
  tab.click("Play")
  wait(4s)
  expect text_of(tab, ".countdown") == "18.0 s"
}
