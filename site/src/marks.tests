// The marks on the handholds, read back from the picture and compared with a plain model of shade.
import math
import test_tabs { BrowserTab, TestColor, css, wait }
import ./player { aim_for_the_airlock, color_of, open_game, open_mission, row, stop_on_a_tank }
import ./rules/fixtures { clearance, played_to }
import ./rules/holds
import ./rules/lookahead
import ./rules/missions { Shift }
import ./rules/vector { Vector }
import ./rules/walk { Walk }

with test_tabs

// Where the holds are now that will be in shade for all of a burst.
fn safe_places(now: Walk, number: Int) -> List<Vector> {
  burst = now.mission.forecast.bursts[number - 1]
  var played = copy now, safe = holds.all(now.world)
  for tick in burst.start..burst.end {
    while played.tick() < tick { played.advance() }
    safe.retain(hold => clearance(played.world.tanks, hold.position(played.world)) < 0.0)
  }

  safe.map(hold => hold.place(now.world))
}

type Mark = dot | diamond | ring | cross

// A dot's halo can tint the marks that are under it.
fn Mark.has_color(self, color: TestColor) -> Bool {
  match self {
    :dot => color.r < 120 and color.g > 220
    :diamond => color.b > 200 and color.r > color.g
    :ring => min(color.r, color.g) > 190 and color.b > 225
    :cross => color.r > 190 and color.b < 130 and color.g < 150
  }
}

// Another hold's marks may cross this one, so two of its four sides will do.
fn Mark.shows_at(self, tab: BrowserTab, place: Vector) -> Bool {
  reach = match self {
    :dot => Vector {}
    :diamond => Vector(0.6, 0.6)
    :ring => Vector(0.62, 0.0)
    :cross => Vector(0.55, 0.55)
  }

  sides = [reach, reach.quarter_turned(), reach * -1.0, reach.quarter_turned() * -1.0]
  sides.count(side => @has_color(color_of(tab, place + side))) >= 2
}

// This leaves out the holds that she or an aim's arrows hide, and those that lie on each other.
fn Mark.expect_just_at(self, tab: BrowserTab, now: Walk, expected: [Vector]) {
  places = holds.all(now.world).map(hold => hold.place(now.world))
  clear = places.filter(place => {
    place.distance_to(now.her_place()) > 3.0
      and places.count(it => it.distance_to(place) < 1.6) == 1
  })

  expect expected.is_empty() or clear.any(place => expected.has(place))
  for place in clear {
    expect (self, place, @shows_at(tab, place)) == (self, place, expected.has(place))
  }
}

fn without(places: [Vector], others: [Vector]) -> List<Vector> {
  places.filter(place => not others.has(place))
}

fn caption(tab: BrowserTab) -> Text { tab.name_of(css("canvas")).cut_text(". ").1 else "" }

// She's on the tank, before and after the order that `aim_for_the_airlock` would give.
fn walks_on_a_tank() -> (Walk, Walk) {
  var walk = Walk(Shift.first_push.mission())
  walk = walk.ordered(:crawl(walk.hold_near(Vector(17.0, 0.0)) else panic("there's no tank there")))
  walk = played_to(walk, 480)
  outward = walk.her_place() - walk.world.on_board(walk.world.tanks[0].body.position)
  (walk, walk.ordered(:kick(Vector.polar(4.0, outward.angle() + math.tau / 36.0))))
}

test "an aim marks the holds gained and lost, for the picked burst or else the next" {
  set_time_limit(4m)
  number = each(1, 2)
  tab = stop_on_a_tank()
  tab.resize(1400, 1000)
  aim_for_the_airlock(tab)
  tab.press("{number}")
  wait(250ms)
  (unaimed, aimed) = walks_on_a_tank()
  (had, has) = (safe_places(unaimed, number), safe_places(aimed, number))
  Mark.ring.expect_just_at(tab, aimed, without(has, had))
  Mark.cross.expect_just_at(tab, aimed, without(had, has))
  Mark.diamond.expect_just_at(tab, aimed, if number == 2 { has } else { [] })

  greens = safe_places(aimed, 1)
  expect greens.size == 41
    and caption(tab) == if number == 2 { "Burst 2 picked. 53 handholds" } else { "" }
  Mark.dot.expect_just_at(tab, aimed, greens)
}

test "the holds that were marked for a burst turn green when it becomes the next" {
  set_time_limit(4m)
  tab = stop_on_a_tank()
  tab.resize(1400, 1000)
  aim_for_the_airlock(tab)
  for key in ["2", "k"] { tab.press(key) }
  wait(16s)
  walk = played_to(walks_on_a_tank().1, 1440)
  greens = safe_places(walk, 2)
  expect greens.size == 53 and caption(tab) == ""
  Mark.dot.expect_just_at(tab, walk, greens)
  Mark.diamond.expect_just_at(tab, walk, [])
}

test "a picked burst has no marks from an older aim while it's waiting" {
  set_time_limit(4m)
  tab = stop_on_a_tank()
  tab.set_frame_rate(60)
  aim_for_the_airlock(tab)
  tab.press("2")
  wait(250ms)
  expect Mark.diamond.shows_at(tab, Vector(0.0, -4.0))
  tab.press("up")
  wait(35ms)
  expect caption(tab) == "Burst 2 picked. Waiting…"
  Mark.diamond.expect_just_at(tab, walks_on_a_tank().0, [])
}

test "a handhold shows both its marks, for a picked burst and the next, even on a phone" {
  set_time_limit(4m)
  tab = open_mission("5. The Big One")
  tab.resize(390, 844, pixel_ratio: 2.0)
  for number in [5, 4] { tab.tap(row(number)) }
  wait(250ms)
  walk = Walk(Shift.big_one.mission())
  (marked, greens) = (safe_places(walk, 4), safe_places(walk, 1))
  expect marked.size == 48 and greens.size == 37 and marked.any(place => greens.has(place))
  expect caption(tab) == "Burst 4 picked. 48 handholds"
  Mark.diamond.expect_just_at(tab, walk, marked)
  Mark.dot.expect_just_at(tab, walk, greens)
}

// By how many meters each place on board will be out of the shade, as a burst begins.
fn margins_at(places: [Vector], number: Int) -> List<F64> {
  mission = Shift.first_push.mission()
  var world = copy mission.start
  while world.tick < mission.forecast.bursts[number - 1].start { world.advance() }
  places.map(place => clearance(world.tanks, place.turned(world.angle())))
}

// A band only tints the sky, so this compares the picture before and after a pick.
test "the bands are for the picked burst alone, and stop at the dial" {
  set_time_limit(4m)
  tab = open_game()

  // Both circles lie in open sky.
  radius = each(37.0, 44.5)
  places = List.filled_by(90, step => Vector.polar(radius, math.tau * F64(step) / 90.0))
  before = places.map(place => color_of(tab, place))
  tab.press("3")
  wait(250ms)
  (next, later) = (margins_at(places, 1), margins_at(places, 3))
  expect next.any(margin => margin < -1.0) and later.any(margin => margin < -1.0)
  for i, place in places {
    if min(next[i].abs(), later[i].abs()) < 1.0 { continue }
    now = color_of(tab, place)
    if radius > 40.0 or min(next[i], later[i]) > 0.0 {
      expect (place, now) == (place, before[i])
    } else {
      expect (now.g < before[i].g) == (next[i] < 0.0) and (now.r > before[i].r) == (later[i] < 0.0)
    }
  }
}

// The columns in which a name has ink, near a line through the middle of its letters.
fn inked_columns(tab: BrowserTab, middle: Vector, is_ink: fn(TestColor) -> Bool) -> List<F64> {
  List.filled_by(61, step => middle.x + F64(step - 30) * 0.2).filter(x => {
    [-0.25, 0.0, 0.4].any(down => is_ink(color_of(tab, Vector(x, middle.y + down))))
  })
}

test "the whole of “Airlock” can be read, beside the marks on the hub's handholds" {
  set_time_limit(4m)
  tab = stop_on_a_tank()
  tab.resize(390, 844, pixel_ratio: 2.0)
  aim_for_the_airlock(tab)
  tab.press("2")
  wait(250ms)
  expect Mark.diamond.shows_at(tab, Vector(0.0, 4.0)) and Mark.ring.shows_at(tab, Vector(0.0, 4.0))

  // The word is 8.8 m long at this size, and under 8 m without its first or last letter.
  inked = inked_columns(tab, Vector(-6.4, 3.9), color => 110 < color.r < color.g < color.b < 220)
    .filter(x => x < -1.5)
  expect inked.size > 0 and inked[inked.size - 1] - inked[0] > 8.0
  for i in 1..inked.size { expect inked[i] - inked[i - 1] < 1.1 }
}

test "a flag stands where she'll land, with no ring like a gained handhold's" {
  set_time_limit(4m)
  tab = stop_on_a_tank()
  tab.resize(390, 844, pixel_ratio: 2.0)
  aim_for_the_airlock(tab)
  tab.press("2")
  wait(250ms)
  foot = lookahead.flight(walks_on_a_tank().1)?.path.last() else panic("she makes no flight")
  orange = TestColor { r: 255, g: 138, b: 61, a: 255 }
  expect color_of(tab, foot + Vector(1.0, -3.0)) == orange
  for radius in [0.8, 1.1] {
    for way in [Vector(1.0, 0.0), Vector(0.0, 1.0), Vector(-1.0, 0.0)] {
      expect not Mark.ring.has_color(color_of(tab, foot + way * radius))
    }
  }

  tab.press("escape")
  wait(250ms)
  expect color_of(tab, foot + Vector(1.0, -3.0)) != orange
}
