// What the page says of a walk and foretells of it, compared with what the rules then do.
import test_tabs { wait }
import ./pair { open_pair }
import ./player { drag_by, text_of }
import ./rules/clean_runs { clean_run }
import ./rules/holds { Hold }
import ./rules/logbook { Logbook }
import ./rules/ticks
import ./rules/vector { Vector }

with test_tabs

test "with no new order, the greens and the verdict move on to each burst in turn" {
  set_time_limit(4m)
  var pair = open_pair(:first_push)
  pair.give(:crawl(:rung(2)))

  // These are the ticks on which the first two bursts begin and end.
  for (start, end) in [(1200, 1440), (2700, 2940)] {
    pair.play_to(start)
    pair.expect_true_greens()
    pair.play_to(end)
    pair.expect_true_greens()
    pair.expect_true_verdict()
  }
}

test "a hold turns green during a burst, once the shade has reached it for good" {
  set_time_limit(4m)
  var pair = open_pair(:first_push)
  pair.tab.press("f")
  pair.give(:crawl(:rung(0)))
  pair.play_to(1395, ticks_a_second: 180)
  pair.expect_true_greens()
}

test "the greens and the verdict stay true through kicks off several tanks, a landing and an undo" {
  set_time_limit(4m)
  var pair = open_pair(:broken_wheel), before_last_kick = pair.model
  pair.expect_true_verdict()
  pair.tab.click("Play")
  for (tick, order) in clean_run(:broken_wheel)[..6] {
    pair.play_to(tick)
    if order is :kick(_) {
      pair.expect_true_greens()
      before_last_kick = pair.model
    }

    pair.give(order)
    if pair.model.outlook() is :coming(_) { pair.expect_true_verdict() }
  }

  // The second burst has just ended, and the undo goes back to before it.
  pair.play_to(2640)
  pair.expect_true_verdict()
  pair.tab.press("z")
  pair.model = before_last_kick
  wait(250ms)
  pair.expect_true_greens()
  pair.expect_true_verdict()
}

// A plain model of the list's rows, which plays on from a logbook to the end of the storm.
data Lived { doses: List<Text> = [], safe: List<List<Hold>> = [], finish: Text }

fn live_through(take log: Logbook) -> Lived {
  var played = copy log.walk
  now = played.tick()
  while log.walk.ending() is none { log.advance() }
  outcome = wording.outcome(log.walk.ending() else panic("the walk goes on"))
  var lived = Lived { finish: "{outcome} at {ticks.as_clock(log.walk.tick())}" }
  for burst in log.walk.mission.forecast.bursts {
    is_logged = log.entries.any(entry => entry.event == :burst_began(burst))
    lived.doses.push(if is_logged { wording.dose(log.dose_from(burst)) } else { "—" })
    if burst.end <= now { continue }
    var safe = holds.all(played.world)
    for tick in max(now, burst.start)..burst.end {
      while played.tick() < tick { played.advance() }
      safe.retain(hold => played.world.is_shaded(hold.position(played.world)))
    }

    lived.safe.push(safe)
  }

  lived
}

// One of these kicks is aimed in the middle of a burst, and one after it.
test "all through a winning walk, the list says what a plain model lives through" {
  set_time_limit(4m)
  var pair = open_pair(:first_push), log = Logbook(Shift.first_push.mission())
  for (tick, order) in clean_run(:first_push) {
    pair.play_to(tick)
    while log.walk.tick() < tick { log.advance() }
    unaimed = live_through(log)
    expect text_of(pair.tab, ".cost, .finish") == (unaimed.doses + [unaimed.finish]).join(" | ")
    expect log.obey(order) is none
    :kick(velocity) = order else {
      pair.give(order)
      continue
    }

    drag_by(pair.tab, velocity / 0.4)
    wait(250ms)
    aimed = live_through(log)
    changes = List.filled_by(aimed.safe.size, i => {
      (had, has) = (unaimed.safe[i], aimed.safe[i])
      "+{has.count(hold => not had.has(hold))} −{had.count(hold => not has.has(hold))}"
    })

    expect text_of(pair.tab, ".change") == changes.join(" | ")
    expect text_of(pair.tab, ".cost, .finish") == (aimed.doses + [aimed.finish]).join(" | ")
    pair.tab.pointer_up()
    pair.model = log.walk
  }
}

// The slips come while she's crawling, scrambling, flying and in the first burst.
test "a walk that's brought back goes on tick for tick as it would have" {
  set_time_limit(4m)
  var pair = open_pair(:first_push)
  pair.tab.press("f")
  pair.give(:crawl(:handle(0, 1)))
  for tick in [45, 1080, 1125, 1305] {
    pair.play_to(tick, ticks_a_second: 180)
    if tick == 1080 { pair.give(:kick(Vector(1.0, -3.0))) }
    shown = text_of(pair.tab, "aside")
    pair.tab.press("r")
    wait(500ms)
    pair.tab.press("z")
    wait(500ms)
    expect text_of(pair.tab, "aside") == shown
    pair.tab.press("f")
    pair.tab.click("Play")
  }

  pair.play_to(1440, ticks_a_second: 180)
  expect pair.model.dose > 0
  pair.expect_true_greens()
  pair.expect_true_verdict()
}

test "a burst that she wouldn't survive is said to end her walk" {
  set_time_limit(4m)
  var pair = open_pair(:big_one)
  pair.tab.press("f")
  pair.tab.click("Play")
  pair.play_to(2880, ticks_a_second: 180)
  expect text_of(pair.tab, ".verdict") == "As things stand, the sun ends her walk."
  wait(4s)
  expect text_of(pair.tab, ".outcome") == "Too much sun"
}

test "the gauge doesn't read 100 while she's alive" {
  set_time_limit(4m)
  var pair = open_pair(:broken_wheel)
  pair.tab.press("f")
  pair.crawl_to(Vector(6.9, -4.0))
  pair.play_to(6795, ticks_a_second: 180)
  pair.tab.press("f")
  pair.tab.set_frame_rate(60)
  pair.play_to(6824)
  expect pair.model.dose == 99_950 and text_of(pair.tab, ".dose") == "Dose 99.9 mSv of 100"
  pair.tab.press("l")
  expect text_of(pair.tab, ".totals") == "1:53 outside · 99.9 mSv · 0 kicks"
}

// She'd see out this burst in shade, and still be adrift when the next one came.
test "a kick that she wouldn't survive isn't called safe" {
  set_time_limit(4m)
  var pair = open_pair(:big_one)
  pair.tab.press("f")
  pair.give(:crawl(:handle(0, 1)))
  pair.play_to(3420, ticks_a_second: 180)
  drag_by(pair.tab, Vector(-2.5, 5.0))
  expect text_of(pair.tab, ".radio") == "She wouldn't last long enough to land!"
  expect text_of(pair.tab, ".verdict") == "With this kick, the sun ends her walk."
}
