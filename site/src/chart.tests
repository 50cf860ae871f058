// The mission log's chart, read back from the picture.
import random
import test_tabs { BrowserTab, TestColor, css, wait }
import ./pair { open_pair }
import ./player { click_on, color_of, open_game, text_of }
import ./rules/holds { Hold }
import ./rules/vector { Vector }

with test_tabs

// The colors of her path, where she was exposed and where she wasn't.
const bright = TestColor { r: 255, g: 243, b: 176, a: 255 }
const dim = TestColor { r: 93, g: 132, b: 216, a: 255 }

// Where one dot's smoothed rim lies over another dot, the browser's blending can be off by a step.
fn is_bright(color: TestColor) -> Bool {
  [(color.r, bright.r), (color.g, bright.g), (color.b, bright.b)].all(
    ((seen, wanted)) => (Int(seen) - wanted).abs() <= 2
  )
}

test "the chart is bright just where she was exposed, and the replay takes it back" {
  set_time_limit(2m)
  tab = open_game()
  tab.resize(1400, 1000)
  tab.press("f")

  // She visits the left arm in the calm, and then sits out the first burst on the bottom arm.
  click_on(tab, Vector(-8.0, 0.0))
  wait(1s)
  click_on(tab, Vector(0.0, 8.0))
  wait(7500ms)
  click_on(tab, Vector(0.0, -8.0))
  wait(2s)
  tab.click("Log")
  wait(1s)
  expect text_of(tab, ".totals") == "0:31 outside · 24.0 mSv · 0 kicks"
  expect text_of(tab, ".entries li") == "0:20 Class C burst: 24.0 mSv"
  expect color_of(tab, Vector(0.0, 8.0)) == bright
  for place in [Vector(-5.0, 0.0), Vector(0.0, -3.0)] { expect color_of(tab, place) == dim }

  tab.type("Replay", "12")
  wait(500ms)
  expect text_of(tab, ".replay .muted") == "0:03" and tab.count(css(".entries .later")) == 1
  expect color_of(tab, Vector(0.0, 8.0)).r < 130 and color_of(tab, Vector(-2.0, 0.0)) == dim
}

test "the chart is bright where she was exposed, even if she's still there" {
  set_time_limit(2m)
  tab = open_game()
  tab.press("f")
  click_on(tab, Vector(-8.0, 0.0))
  wait(9s)
  tab.click("Log")
  wait(500ms)
  expect text_of(tab, ".entries li") == "0:20 Class C burst: 24.0 mSv"
  expect color_of(tab, Vector(-8.0, 0.0)) == bright
}

// She waits on one of the hub's 17 rungs, and leaves for another around the first burst. A walk
// takes seconds to play, so just a few are drawn.
test "wherever she goes, the chart is bright just where she was exposed" {
  set_time_limit(4m)
  var dice = random.new(each(1, 2, 3, 4, 5, 6))
  var pair = open_pair(:first_push), burns = List<Vector>(), path = List<Vector>()
  pair.tab.press("f")

  // A hurried frame is 45 ticks.
  leaving = 45 * (25 + dice.below(7))
  for until in [leaving, leaving + 45 * (2 + dice.below(7))] {
    pair.give(:crawl(:rung(dice.below(17))))
    var played = copy pair.model
    while played.tick() < until {
      dose = played.dose
      played.advance()
      path.push(played.her_place())
      if played.dose > dose { burns.push(played.her_place()) }
    }

    pair.play_to(until, ticks_a_second: 180)
  }

  pair.tab.press("l")
  wait(250ms)
  var last_read = Vector(99.0, 99.0)
  for place in path.reversed() {
    if place.distance_to(last_read) < 0.5 { continue }
    last_read = place

    // A burn is drawn wider than the path, so the pixels at its rim could go either way.
    to_burn = burns.map(burn => burn.distance_to(place)).min() else 99.0
    if to_burn < 0.01 { expect is_bright(color_of(pair.tab, place)) }
    if to_burn > 1.0 { expect not is_bright(color_of(pair.tab, place)) }
  }
}

// Whether a fixed repair's name has ink here. Nothing else on the chart is that green, but its
// ring.
fn is_lettered(tab: BrowserTab, site: Vector, offset: Vector) -> Bool {
  if offset.length() < 2.6 { return false }
  color = color_of(tab, site + offset)
  color.g > color.r + 40 and color.g > color.b
}

// How many meters of that name show without a break, wherever it's written near its site.
fn unbroken_name(tab: BrowserTab, site: Vector) -> F64 {
  grid = List.filled_by(21 * 17, i => Vector(F64(i % 21 - 10), F64(i / 21 - 8) * 0.8))
  found =
    grid.sorted_by(it => it.length()).first_where(it => is_lettered(tab, site, it)) else return 0.0
  var longest = 0.0, start = -99.0, last_ink = -99.0
  for column in -50..=50 {
    x = found.x + F64(column) * 0.16
    if [0.0, 0.35, -0.35].any(down => is_lettered(tab, site, Vector(x, found.y + down))) {
      if x - last_ink > 0.7 { start = x }
      last_ink = x
      longest = max(longest, x - start)
    }
  }

  longest
}

test "a repair's name can be read beside a bright path, and hides none of it" {
  set_time_limit(4m)
  var pair = open_pair(:first_push), burns = List<Vector>()
  antenna = Hold.rung(pair.model.mission.repairs[0].rung)
  pair.tab.press("f")
  pair.crawl_to(Vector(17.0, 0.0))
  pair.play_to(450, ticks_a_second: 180)
  pair.tab.press("f")
  pair.play_to(480)
  pair.give(:kick(Vector(3.6, 2.4)))
  pair.play_to(510)
  pair.tab.press("f")
  pair.play_to(690, ticks_a_second: 180)
  pair.give(:crawl(antenna))

  // She leaves just before the burst, or late enough to be exposed right across the name's place.
  pair.play_to(each(1230, 1185), ticks_a_second: 180)
  pair.crawl_to(Vector(13.0, 15.0))
  var played = copy pair.model
  while played.tick() < 1455 {
    played.advance()
    if played.exposure() > 0 { burns.push(played.her_place()) }
  }

  pair.play_to(1455, ticks_a_second: 180)
  pair.tab.press("l")
  wait(250ms)
  expect burns.any(
    burn => burn.distance_to(antenna.place(pair.model.world) + Vector(0.0, 3.6)) < 2.5
  )
  for burn in burns { expect is_bright(color_of(pair.tab, burn)) }

  // The whole of "Antenna" is 7.5 m long at this size, and under 6.6 m without a letter.
  expect unbroken_name(pair.tab, antenna.place(pair.model.world)) > 7.0
}
