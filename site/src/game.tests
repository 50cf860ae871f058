// These play the page beside a walk of their own, which is given the same orders on the same ticks.
import random
import test_tabs { BrowserTab, TestColor, wait }
import ./player { bright, click_on, color_of, drag_by, open_game, open_mission, point_to, text_of }
import ./rules/clean_runs { clean_run }
import ./rules/fixtures { clearance }
import ./rules/holds { Hold }
import ./rules/logbook { Logbook }
import ./rules/ticks
import ./rules/walk { Walk }

with test_tabs

// Her glow, and the halos of the dots beside it, can tint a dot slightly.
fn is_green(color: TestColor) -> Bool {
  (Int(color.r) - 95).abs() + (Int(color.g) - 240).abs() + (Int(color.b) - 200).abs() < 30
}

// Where one dot's smoothed rim lies over another dot, the browser's blending can be off by a step.
fn is_bright(color: TestColor) -> Bool {
  [(color.r, bright.r), (color.g, bright.g), (color.b, bright.b)].all(
    ((seen, wanted)) => (Int(seen) - wanted).abs() <= 2
  )
}

data Pair { tab: BrowserTab, model: Walk }

fn open_pair(chosen: Shift) -> Pair {
  Pair { tab: open_mission(wording.title(chosen)), model: Walk(chosen.mission()) }
}

fn Pair.place_of(self, hold: Hold) -> Vector { @model.world.on_board(hold.position(@model.world)) }

fn Pair.give(edit self, order: Order) {
  expect @model.obey(order) is none
  match order {
    :crawl(hold) => click_on(@tab, @place_of(hold))
    :kick(velocity) => {
      drag_by(@tab, velocity / 0.4)
      @expect_true_verdict(course: "With this kick")

      // Time stands still during the aim, while the list of bursts catches up.
      wait(250ms)
      @tab.pointer_up()
    }
  }

  // The pointer's ring would hide some holds.
  point_to(@tab, Vector(42.0, 42.0))
}

fn Pair.crawl_to(edit self, place: Vector) {
  @give(:crawl(@model.hold_near(place) else panic("there's no hold there")))
}

fn Pair.play_to(edit self, tick: Int, ticks_a_second: Int = 60) {
  wait(1s * (tick - @model.tick()) / ticks_a_second)
  while @model.tick() < tick { @model.advance() }
  expect text_of(@tab, ".dose") == "Dose {wording.dose(@model.dose)} of 100"
}

// What really comes of a burst: her dose, and how far each hold gets into the sun at its worst.
data Outcome { dose: Int, worst_clearances: List<F64> }

fn sit_out_burst(from: Walk) -> Outcome {
  burst =
    from.mission.forecast.bursts.first_where(it => from.tick() < it.end) else panic("no burst")
  every_hold = holds.all(from.world)
  var played = copy from, worst_clearances = List.filled(every_hold.size, -9.0)
  for tick in max(from.tick(), burst.start)..burst.end {
    while played.tick() < tick { played.advance() }
    for i, hold in every_hold {
      margin = clearance(played.world.tanks, hold.position(played.world))
      worst_clearances[i] = max(worst_clearances[i], margin)
    }
  }

  Outcome { dose: played.dose - from.dose, worst_clearances }
}

fn Pair.expect_true_verdict(self, course: Str = "As things stand") {
  dose = sit_out_burst(@model).dose
  expected = if dose == 0 { "she's safe" } else { "she takes {wording.dose(dose)}" }
  expect text_of(@tab, ".verdict") == "{course}, {expected}."
}

// She has to be still, or her route or her flight would be drawn over some holds.
fn Pair.expect_true_greens(self) {
  expect @model.her.is_still() and @model.her.grip is not none
  worst = sit_out_burst(@model).worst_clearances
  places = holds.all(@model.world).map(hold => @place_of(hold))
  var safe_places = List<Vector>()
  for i, place in places {
    if worst[i] < 0.0 { safe_places.push(place) }
  }

  for i, place in places {
    // She hides the holds that she's on, and a green dot hides any hold that's right beside it.
    if place.distance_to(@model.her_place()) < 3.0 { continue }
    if worst[i] < 0.0 {
      expect is_green(color_of(@tab, place))
    } else if safe_places.all(other => other.distance_to(place) > 0.7) {
      expect not is_green(color_of(@tab, place))
    }
  }
}

test "with no new order, the greens and the verdict move on to each burst in turn" {
  set_time_limit(4m)
  var pair = open_pair(:first_push)
  pair.give(:crawl(:rung(2)))

  // These are the ticks on which the first two bursts begin and end.
  for (start, end) in [(1200, 1440), (2700, 2940)] {
    pair.play_to(start)
    pair.expect_true_greens()
    pair.play_to(end)
    pair.expect_true_greens()
    pair.expect_true_verdict()
  }
}

test "a hold turns green during a burst, once the shade has reached it for good" {
  set_time_limit(4m)
  var pair = open_pair(:first_push)
  pair.tab.press("f")
  pair.give(:crawl(:rung(0)))
  pair.play_to(1395, ticks_a_second: 180)
  pair.expect_true_greens()
}

test "the greens and the verdict stay true through kicks off several tanks, a landing and an undo" {
  set_time_limit(4m)
  var pair = open_pair(:broken_wheel), before_last_kick = pair.model
  pair.expect_true_verdict()
  pair.tab.click("Play")
  for (tick, order) in clean_run(:broken_wheel)[..6] {
    pair.play_to(tick)
    if order is :kick(_) {
      pair.expect_true_greens()
      before_last_kick = pair.model
    }

    pair.give(order)
    if pair.model.outlook() is :coming(_) { pair.expect_true_verdict() }
  }

  // The second burst has just ended, and the undo goes back to before it.
  pair.play_to(2640)
  pair.expect_true_verdict()
  pair.tab.press("z")
  pair.model = before_last_kick
  wait(250ms)
  pair.expect_true_greens()
  pair.expect_true_verdict()
}

// A plain model of the list's rows, which plays on from a logbook to the end of the storm.
data Lived { doses: List<Text> = [], safe: List<List<Hold>> = [], finish: Text }

fn live_through(take log: Logbook) -> Lived {
  var played = copy log.walk
  now = played.tick()
  while log.walk.ending() is none { log.advance() }
  outcome = wording.outcome(log.walk.ending() else panic("the walk goes on"))
  var lived = Lived { finish: "{outcome} at {ticks.as_clock(log.walk.tick())}" }
  for burst in log.walk.mission.forecast.bursts {
    is_logged = log.entries.any(entry => entry.event == :burst_began(burst))
    lived.doses.push(if is_logged { wording.dose(log.dose_from(burst)) } else { "—" })
    if burst.end <= now { continue }
    var safe = holds.all(played.world)
    for tick in max(now, burst.start)..burst.end {
      while played.tick() < tick { played.advance() }
      safe.retain(hold => played.world.is_shaded(hold.position(played.world)))
    }

    lived.safe.push(safe)
  }

  lived
}

// One of these kicks is aimed in the middle of a burst, and one after it.
test "all through a winning walk, the list says what a plain model lives through" {
  set_time_limit(4m)
  var pair = open_pair(:first_push), log = Logbook(Shift.first_push.mission())
  for (tick, order) in clean_run(:first_push) {
    pair.play_to(tick)
    while log.walk.tick() < tick { log.advance() }
    unaimed = live_through(log)
    expect text_of(pair.tab, ".cost, .finish") == (unaimed.doses + [unaimed.finish]).join(" | ")
    expect log.obey(order) is none
    :kick(velocity) = order else {
      pair.give(order)
      continue
    }

    drag_by(pair.tab, velocity / 0.4)
    wait(250ms)
    aimed = live_through(log)
    changes = List.filled_by(aimed.safe.size, i => {
      (had, has) = (unaimed.safe[i], aimed.safe[i])
      "+{has.count(hold => not had.has(hold))} −{had.count(hold => not has.has(hold))}"
    })

    expect text_of(pair.tab, ".change") == changes.join(" | ")
    expect text_of(pair.tab, ".cost, .finish") == (aimed.doses + [aimed.finish]).join(" | ")
    pair.tab.pointer_up()
    pair.model = log.walk
  }
}

// The slips come while she's crawling, scrambling, flying and in the first burst.
test "a walk that's brought back goes on tick for tick as it would have" {
  set_time_limit(4m)
  var pair = open_pair(:first_push)
  pair.tab.press("f")
  pair.give(:crawl(:handle(0, 1)))
  for tick in [45, 1080, 1125, 1305] {
    pair.play_to(tick, ticks_a_second: 180)
    if tick == 1080 { pair.give(:kick(Vector(1.0, -3.0))) }
    shown = text_of(pair.tab, "aside")
    pair.tab.press("r")
    wait(500ms)
    pair.tab.press("z")
    wait(500ms)
    expect text_of(pair.tab, "aside") == shown
    pair.tab.press("f")
    pair.tab.click("Play")
  }

  pair.play_to(1440, ticks_a_second: 180)
  expect pair.model.dose > 0
  pair.expect_true_greens()
  pair.expect_true_verdict()
}

test "a burst that she wouldn't survive is said to end her walk" {
  set_time_limit(4m)
  var pair = open_pair(:big_one)
  pair.tab.press("f")
  pair.tab.click("Play")
  pair.play_to(2880, ticks_a_second: 180)
  expect text_of(pair.tab, ".verdict") == "As things stand, the sun ends her walk."
  wait(4s)
  expect text_of(pair.tab, ".outcome") == "Too much sun"
}

test "the gauge doesn't read 100 while she's alive" {
  set_time_limit(4m)
  var pair = open_pair(:broken_wheel)
  pair.tab.press("f")
  pair.crawl_to(Vector(6.9, -4.0))
  pair.play_to(6795, ticks_a_second: 180)
  pair.tab.press("f")
  pair.tab.set_frame_rate(60)
  pair.play_to(6824)
  expect pair.model.dose == 99_950 and text_of(pair.tab, ".dose") == "Dose 99.9 mSv of 100"
  pair.tab.press("l")
  expect text_of(pair.tab, ".totals") == "1:53 outside · 99.9 mSv · 0 kicks"
}

// She'd see out this burst in shade, and still be adrift when the next one came.
test "a kick that she wouldn't survive isn't called safe" {
  set_time_limit(4m)
  var pair = open_pair(:big_one)
  pair.tab.press("f")
  pair.give(:crawl(:handle(0, 1)))
  pair.play_to(3420, ticks_a_second: 180)
  drag_by(pair.tab, Vector(-2.5, 5.0))
  expect text_of(pair.tab, ".radio") == "She wouldn't last long enough to land!"
  expect text_of(pair.tab, ".verdict") == "With this kick, the sun ends her walk."
}

// She waits on one of the hub's 17 rungs, and leaves for another around the first burst. A walk
// takes seconds to play, so just a few are drawn.
test "wherever she goes, the chart is bright just where she was exposed" {
  set_time_limit(4m)
  var dice = random.new(each(1, 2, 3, 4, 5, 6))
  var pair = open_pair(:first_push), burns = List<Vector>(), path = List<Vector>()
  pair.tab.press("f")

  // A hurried frame is 45 ticks.
  leaving = 45 * (25 + dice.below(7))
  for until in [leaving, leaving + 45 * (2 + dice.below(7))] {
    pair.give(:crawl(:rung(dice.below(17))))
    var played = copy pair.model
    while played.tick() < until {
      dose = played.dose
      played.advance()
      path.push(played.her_place())
      if played.dose > dose { burns.push(played.her_place()) }
    }

    pair.play_to(until, ticks_a_second: 180)
  }

  pair.tab.press("l")
  wait(250ms)
  var last_read = Vector(99.0, 99.0)
  for place in path.reversed() {
    if place.distance_to(last_read) < 0.5 { continue }
    last_read = place

    // A burn is drawn wider than the path, so the pixels at its rim could go either way.
    to_burn = burns.map(burn => burn.distance_to(place)).min() else 99.0
    if to_burn < 0.01 { expect is_bright(color_of(pair.tab, place)) }
    if to_burn > 1.0 { expect not is_bright(color_of(pair.tab, place)) }
  }
}

// Whether a fixed repair's name has ink here. Nothing else on the chart is that green, but its
// ring.
fn is_lettered(tab: BrowserTab, site: Vector, offset: Vector) -> Bool {
  if offset.length() < 2.6 { return false }
  color = color_of(tab, site + offset)
  color.g > color.r + 40 and color.g > color.b
}

// How many meters of that name show without a break, wherever it's written near its site.
fn unbroken_name(tab: BrowserTab, site: Vector) -> F64 {
  grid = List.filled_by(21 * 17, i => Vector(F64(i % 21 - 10), F64(i / 21 - 8) * 0.8))
  found =
    grid.sorted_by(it => it.length()).first_where(it => is_lettered(tab, site, it)) else return 0.0
  var longest = 0.0, start = -99.0, last_ink = -99.0
  for column in -50..=50 {
    x = found.x + F64(column) * 0.16
    if [0.0, 0.35, -0.35].any(down => is_lettered(tab, site, Vector(x, found.y + down))) {
      if x - last_ink > 0.7 { start = x }
      last_ink = x
      longest = max(longest, x - start)
    }
  }

  longest
}

test "a repair's name can be read beside a bright path, and hides none of it" {
  set_time_limit(4m)
  var pair = open_pair(:first_push), burns = List<Vector>()
  antenna = Hold.rung(pair.model.mission.repairs[0].rung)
  pair.tab.press("f")
  pair.crawl_to(Vector(17.0, 0.0))
  pair.play_to(450, ticks_a_second: 180)
  pair.tab.press("f")
  pair.play_to(480)
  pair.give(:kick(Vector(3.6, 2.4)))
  pair.play_to(510)
  pair.tab.press("f")
  pair.play_to(690, ticks_a_second: 180)
  pair.give(:crawl(antenna))

  // She leaves just before the burst, or late enough to be exposed right across the name's place.
  pair.play_to(each(1230, 1185), ticks_a_second: 180)
  pair.crawl_to(Vector(13.0, 15.0))
  var played = copy pair.model
  while played.tick() < 1455 {
    played.advance()
    if played.exposure() > 0 { burns.push(played.her_place()) }
  }

  pair.play_to(1455, ticks_a_second: 180)
  pair.tab.press("l")
  wait(250ms)
  expect burns.any(burn => burn.distance_to(pair.place_of(antenna) + Vector(0.0, 3.6)) < 2.5)
  for burn in burns { expect is_bright(color_of(pair.tab, burn)) }

  // The whole of "Antenna" is 7.5 m long at this size, and under 6.6 m without a letter.
  expect unbroken_name(pair.tab, pair.place_of(antenna)) > 7.0
}

// In the open, each tick of the first burst adds 0.1 mSv, so the gauge counts them one by one.
test "at any frame rate, a kick and a burst go tick for tick as the rules have them" {
  set_time_limit(4m)
  var pair = open_pair(:first_push)
  pair.tab.press("f")
  pair.give(:crawl(:handle(0, 1)))
  pair.play_to(1080, ticks_a_second: 180)
  pair.tab.press("f")
  pair.tab.set_frame_rate(each(7, 60, 144))
  pair.give(:kick(Vector(1.0, -3.0)))
  pair.play_to(1200)
  expect text_of(pair.tab, ".dose") == "Dose 0.1 mSv of 100"
  expect text_of(pair.tab, ".forecast h3") == "Burst 1 of 4 ends in"

  pair.tab.press("f")
  pair.play_to(1380, ticks_a_second: 180)
  expect text_of(pair.tab, ".dose") == "Dose 18.1 mSv of 100"
}

// She waits in shade for the first burst, and then crawls out of it for two seconds.
fn dose_from_holding_a_key(frame_rate: Int) -> Text {
  tab = open_game()
  tab.press("f")
  click_on(tab, Vector(6.0, 0.0))
  wait(7s)
  tab.press("f")
  tab.set_frame_rate(frame_rate)
  tab.key_down("left")
  wait(2s)
  dose = text_of(tab, ".dose")
  tab.close()
  dose
}

test "a held arrow key takes her out of the shade on the same tick at any frame rate" {
  set_time_limit(4m)
  slow = dose_from_holding_a_key(4)
  expect slow != "Dose 0.0 mSv of 100" and dose_from_holding_a_key(75) == slow
}

test "below four frames a second, the game slows down" {
  tab = open_game()
  tab.set_frame_rate(2)
  wait(1s)
  tab.click("Play")
  wait(4s)
  expect text_of(tab, ".countdown") == "18.0 s"
}
