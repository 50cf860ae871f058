import test_tabs { BrowserTab, css, wait }
import ./player {
  choose_mission, click_on, head_home_in_first_push, open_game, open_on_a_tank, text_of,
}
import ./rules/vector { Vector }

with test_tabs

fn finish_first_mission(tab: BrowserTab) {
  head_home_in_first_push(tab)
  wait(1500ms)
}

test "a finished mission earns its medals, which outlast a reload" {
  set_time_limit(2m)
  tab = open_on_a_tank()
  finish_first_mission(tab)
  expect text_of(tab, ".outcome") == "Safely inside"
  expect text_of(tab, ".earned span") == "Get home | Under 0:40"
  tab.click("Next mission")
  expect text_of(tab, "aside h2") == "2. The Broken Wheel" and tab.count(css(".earned")) == 0
  expect tab.is_enabled("Undo restart") and not tab.is_visible("Undo kick")

  tab.reload()
  expect text_of(tab, "aside h2") == "2. The Broken Wheel"
  tab.click("Missions")
  expect text_of(tab, ".missions .earned span") == "Get home | Under 0:40"
}

test "a finished walk comes back with its log open, and no undo takes away its score" {
  set_time_limit(2m)
  tab = open_on_a_tank()
  finish_first_mission(tab)
  (log, scores) = (text_of(tab, ".log"), tab.stored(:local, "progress"))
  expect log.contains("Safely inside") and scores is not none
  tab.click(each("Next mission", "Try again"))
  wait(1s)
  tab.press("z")
  wait(1s)
  expect text_of(tab, "aside h2") == "1. First Push" and text_of(tab, ".log") == log
  expect tab.stored(:local, "progress") == scores
  tab.click("Undo kick")
  expect not tab.is_visible("Safely inside") and tab.stored(:local, "progress") == scores
}

test "a new best time doesn't erase the best dose that another tab saved" {
  set_time_limit(2m)
  tab = open_on_a_tank()
  tab.store(:local, "progress", `{"scores":{"first_push":{"ticks":6000,"dose":0}}}`)
  finish_first_mission(tab)
  tab.click("Missions")
  expect tab.texts(css(".missions p"))[0] == "Best time 0:36 · least dose 0.0 mSv"
}

test "damaged progress is ignored" {
  tab = open_game()
  tab.store(:local, "progress", `{"scores":{"first_push":{"ticks":-5}}}`)
  tab.reload()
  expect text_of(tab, "aside h2") == "1. First Push"
}

test "the list of missions pauses the walk, and starts the one that's chosen" {
  tab = open_game()
  click_on(tab, Vector(0.0, 8.0))
  wait(1s)
  tab.click("Missions")
  wait(1s)
  tab.click("Close")
  expect text_of(tab, ".countdown") == "19.0 s"
  choose_mission(tab, "3. The Long Weld")
  expect text_of(tab, ".gauge") == "Dose 0.0 mSv of 100 | Air 2:40 | Main strut 24.0 s of work"
}
