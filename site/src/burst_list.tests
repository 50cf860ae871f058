import test_tabs { BrowserTab, css, wait }
import ./player {
  aim_for_the_airlock, click_on, drag_by, head_home_in_first_push, open_game, open_mission,
  open_on_a_tank, stop_on_a_tank, text_of,
}
import ./rules/vector { Vector }

with test_tabs

fn doses(tab: BrowserTab) -> Text { text_of(tab, ".storm .cost").replace(" mSv", "") }

// What each row names, with the rows' numbers.
fn named(tab: BrowserTab) -> Text {
  var found = List<Text>()
  for number in 1..=tab.count(css(".storm tbody tr")) {
    names = tab.texts(css(".storm tbody tr:nth-child({number}) .site"))
    if not names.is_empty() { found.push("{number}: {names.join(" ")}") }
  }

  found.join(", ")
}

test "with no orders, the foretold doses stay the same, and are the ones that are logged" {
  set_time_limit(4m)
  tab = open_game()
  expect tab.texts(css(".when"))
    == ["1 C at 0:20 for 4 s", "2 C at 0:45 for 4 s", "3 M at 1:12 for 5 s", "4 X at 1:40 for 6 s"]

  tab.press("f")
  tab.click("Play")

  // These come to 0:00, 0:22, 1:00 and 1:41.
  for (time, air) in [(0s, "2:00"), (7250ms, "1:39"), (12_750ms, "1:00"), (13_500ms, "0:20")] {
    wait(time)
    expect text_of(tab, ".air") == "Air {air}"
    expect doses(tab) == "24.0 | 24.0 | 33.9 | 18.3" and named(tab) == ""
    expect text_of(tab, ".finish") == "Too much sun at 1:41"
  }

  wait(1s)
  expect tab.texts(css(".entries li")) == [
    "0:20 Class C burst: 24.0 mSv", "0:45 Class C burst: 24.0 mSv", "1:12 Class M burst: 33.9 mSv",
    "1:40 Class X burst: 18.3 mSv", "1:41 Too much sun",
  ]
}

test "a burst after the walk ends has a dash, and still names its shelter until it's over" {
  set_time_limit(2m)
  tab = open_mission("5. The Big One")
  expect doses(tab) == "23.6 | 36.0 | 40.5 | — | — | — | — | —"
  expect text_of(tab, ".finish") == "Too much sun at 0:58"
  expect named(tab) == "1: Coolant, 2: Scrubber, 4: Shutter, 5: Scrubber, 6: Battery"
  tab.press("f")
  tab.click("Play")
  wait(6s)
  expect doses(tab) == "23.6 | 36.0 | 40.5 | — | — | — | — | —"
  expect named(tab) == "2: Scrubber, 4: Shutter, 5: Scrubber, 6: Battery"
}

test "a wait for a burst that she won't live to see logs just the doses that were foretold" {
  set_time_limit(2m)
  tab = open_mission("3. The Long Weld")
  expect doses(tab) == "18.0 | 54.0 | 28.1 | — | — | — | —"
  expect text_of(tab, ".finish") == "Too much sun at 0:53"
  for key in ["7", "w"] { tab.press(key) }
  expect tab.texts(css(".entries li")) == [
    "0:15 Class C burst: 18.0 mSv",
    "0:33 Class M burst: 54.0 mSv",
    "0:50 Class M burst: 28.1 mSv",
    "0:53 Too much sun",
  ]

  expect text_of(tab, ".totals") == "0:53 outside · 100.1 mSv · 0 kicks"
}

test "a row can name the airlock and several repairs" {
  expect named(open_mission("4. Pinwheel")).contains("2: Airlock Beacon Relay")
}

test "on her way in, the list foretells when she'll be inside, and names no finished repair" {
  set_time_limit(2m)
  tab = open_on_a_tank()
  head_home_in_first_push(tab)
  wait(250ms)
  expect text_of(tab, ".finish") == "Safely inside at 0:36" and not named(tab).contains("Antenna")
  (first, some(rest)) = doses(tab).cut(' ') else panic("there's only one row")
  expect rest == "| — | — | —"
  shown = "0:20 Class C burst: {first} mSv"
  wait(1250ms)
  expect tab.texts(css(".entries li")).has(shown)
  expect tab.texts(css(".entries li")).last() == "0:36 Safely inside"
}

test "after an order, the next burst is foretold at once, and the others say that they're waiting" {
  tab = open_game()
  click_on(tab, Vector(6.0, 0.0))
  expect doses(tab) == "0.0 | Waiting… | Waiting… | Waiting…"
  expect text_of(tab, ".finish") == "Waiting for the forecast…"
  wait(250ms)
  expect tab.count(css(".storm .waiting")) == 0
}

fn expect_unaimed_figures(tab: BrowserTab) {
  expect doses(tab) == "0.0 | 24.0 | 45.0 | 0.0" and named(tab) == ""
  expect text_of(tab, ".finish") == "Out of air at 2:00" and text_of(tab, ".change") == ""
}

fn expect_kicked_figures(tab: BrowserTab) {
  expect doses(tab) == "24.0 | 24.0 | 45.0 | 7.0"
  expect text_of(tab, ".finish") == "Too much sun at 1:40"
}

test "an aim shows what the kick gains and loses in every burst, until it's lowered" {
  set_time_limit(2m)
  tab = stop_on_a_tank()
  expect_unaimed_figures(tab)
  aim_for_the_airlock(tab)
  expect text_of(tab, ".change") == "+4 −5 | +24 −2 | +5 −1 | +6 −5"
  expect named(tab) == "2: +Airlock"
  expect_kicked_figures(tab)
  tab.press("escape")
  expect_unaimed_figures(tab)
}

test "making the kick gives just the figures that its aim showed" {
  set_time_limit(2m)
  tab = stop_on_a_tank()
  aim_for_the_airlock(tab)
  tab.press("k")
  expect_kicked_figures(tab)
  expect text_of(tab, ".change") == "" and named(tab) == "2: Airlock"
  tab.press("f")
  wait(32s)
  expect tab.texts(css(".entries .exposed, .entries li:last-child")) == [
    "0:20 Class C burst: 24.0 mSv", "0:45 Class C burst: 24.0 mSv", "1:12 Class M burst: 45.0 mSv",
    "1:40 Class X burst: 7.0 mSv", "1:40 Too much sun",
  ]
}

test "a kick that loses her has no doses, and still has its gains and losses" {
  set_time_limit(2m)
  tab = stop_on_a_tank()
  drag_by(tab, Vector(-10.0, -20.0))
  expect doses(tab).starts_with("— | Waiting…")
  wait(250ms)
  expect text_of(tab, ".finish") == "Drifted away at 0:15" and doses(tab) == "— | — | — | —"
  expect tab.count(css(".change")) == 4
}

// The aim moves on before the worker is asked, while it's at work, and after it has answered.
test "the later rows never show an older aim's figures" {
  set_time_limit(2m)
  tab = stop_on_a_tank()
  for key in ["k", "right", "right", "up", "up", "up"] { tab.press(key) }
  wait(each(20ms, 45ms, 100ms))
  tab.press("up")
  for _ in 0..30 {
    if doses(tab) == "24.0 | Waiting… | Waiting… | Waiting…" {
      expect text_of(tab, ".change") == "+4 −5" and tab.is_visible("Waiting for the forecast…")
    } else {
      expect text_of(tab, ".change") == "+4 −5 | +24 −2 | +5 −1 | +6 −5"
    }

    wait(5ms)
  }

  expect_kicked_figures(tab)
}

// She's scrambling for the kick of the aim above, so lowering this aim would leave that one.
test "an aim is measured against a kick that's already ordered, and names a site that it loses" {
  set_time_limit(2m)
  tab = stop_on_a_tank()
  aim_for_the_airlock(tab)
  tab.press("k")
  aim_for_the_airlock(tab)
  expect text_of(tab, ".change") == "+0 −0 | +0 −0 | +0 −0 | +0 −0" and named(tab) == "2: Airlock"
  drag_by(tab, Vector(-10.0, -20.0))
  wait(250ms)
  expect named(tab).contains("2: −Airlock")
}

test "after the all clear, every row is over and the last line still foretells the end" {
  set_time_limit(2m)
  tab = stop_on_a_tank()
  for key in ["f", "p"] { tab.press(key) }
  wait(33s)
  expect text_of(tab, ".countdown") == "All clear" and tab.count(css(".cost.over")) == 4
  expect_unaimed_figures(tab)
  drag_by(tab, Vector(0.0, -20.0))
  wait(250ms)
  expect text_of(tab, ".change") == "" and tab.count(css(".storm .waiting")) == 0
}
