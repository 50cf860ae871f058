// These play the page beside a walk of their own, which is given the same orders on the same ticks.
import test_tabs { BrowserTab, TestColor, wait }
import ./player { click_on, color_of, drag_by, open_game, point_to, text_of }
import ./rules/clean_runs { clean_run }
import ./rules/fixtures { clearance }
import ./rules/holds { Hold }
import ./rules/walk { Walk }

with test_tabs

// Her glow, and the halos of the dots beside it, can tint a dot slightly.
fn is_green(color: TestColor) -> Bool {
  (Int(color.r) - 95).abs() + (Int(color.g) - 240).abs() + (Int(color.b) - 200).abs() < 30
}

data Pair { tab: BrowserTab, model: Walk }

fn open_pair(chosen: Shift) -> Pair {
  tab = open_game()
  tab.click("Missions")
  tab.click(wording.title(chosen))
  wait(250ms)
  Pair { tab, model: Walk(chosen.mission()) }
}

fn Pair.place_of(self, hold: Hold) -> Vector { @model.world.on_board(hold.position(@model.world)) }

fn Pair.give(edit self, order: Order) {
  expect @model.obey(order) is none
  match order {
    :crawl(hold) => click_on(@tab, @place_of(hold))
    :kick(velocity) => {
      drag_by(@tab, velocity / 0.4)
      @expect_true_verdict(course: "With this kick")
      @tab.pointer_up()
    }
  }

  // The pointer's ring would hide some holds.
  point_to(@tab, Vector(42.0, 42.0))
}

fn Pair.play_to(edit self, tick: Int) {
  wait(1s * (tick - @model.tick()) / 60)
  while @model.tick() < tick { @model.advance() }
  expect text_of(@tab, ".dose") == "Dose {wording.dose(@model.dose)} of 100"
}

// What really comes of a burst: her dose, and how far each hold gets into the sun at its worst.
data Outcome { dose: Int, worst_clearances: List<F64> }

fn sit_out_burst(from: Walk) -> Outcome {
  burst =
    from.mission.forecast.bursts.first_where(it => from.tick() < it.end) else panic("no burst")
  every_hold = holds.all(from.world)
  var played = copy from, worst_clearances = List.filled(every_hold.size, -9.0)
  for tick in max(from.tick(), burst.start)..burst.end {
    while played.tick() < tick { played.advance() }
    for i, hold in every_hold {
      margin = clearance(played.world.tanks, hold.position(played.world))
      worst_clearances[i] = max(worst_clearances[i], margin)
    }
  }

  Outcome { dose: played.dose - from.dose, worst_clearances }
}

fn Pair.expect_true_verdict(self, course: Str = "As things stand") {
  dose = sit_out_burst(@model).dose
  expected = if dose == 0 { "she's safe" } else { "she takes {wording.dose(dose)}" }
  expect text_of(@tab, ".verdict") == "{course}, {expected}."
}

// She has to be still, or her route or her flight would be drawn over some holds.
fn Pair.expect_true_greens(self) {
  expect @model.her.is_still() and @model.her.grip is not none
  worst = sit_out_burst(@model).worst_clearances
  places = holds.all(@model.world).map(hold => @place_of(hold))
  var safe_places = List<Vector>()
  for i, place in places {
    if worst[i] < 0.0 { safe_places.push(place) }
  }

  for i, place in places {
    // She hides the holds that she's on, and a green dot hides any hold that's right beside it.
    if place.distance_to(@model.her_place()) < 3.0 { continue }
    if worst[i] < 0.0 {
      expect is_green(color_of(@tab, place))
    } else if safe_places.all(other => other.distance_to(place) > 0.7) {
      expect not is_green(color_of(@tab, place))
    }
  }
}

test "with no new order, the greens and the verdict move on to each burst in turn" {
  set_time_limit(4m)
  var pair = open_pair(:first_push)
  pair.give(:crawl(:rung(2)))

  // These are the ticks on which the first two bursts begin and end.
  for (start, end) in [(1200, 1440), (2700, 2940)] {
    pair.play_to(start)
    pair.expect_true_greens()
    pair.play_to(end)
    pair.expect_true_greens()
    pair.expect_true_verdict()
  }
}

test "the greens and the verdict stay true through kicks off several tanks, a landing and an undo" {
  set_time_limit(4m)
  var pair = open_pair(:broken_wheel), before_last_kick = pair.model
  pair.expect_true_verdict()
  pair.tab.click("Play")
  for (tick, order) in clean_run(:broken_wheel)[..6] {
    pair.play_to(tick)
    if order is :kick(_) {
      pair.expect_true_greens()
      before_last_kick = pair.model
    }

    pair.give(order)
    if pair.model.outlook() is :coming(_) { pair.expect_true_verdict() }
  }

  // The second burst has just ended, and the undo goes back to before it.
  pair.play_to(2640)
  pair.expect_true_verdict()
  pair.tab.press("z")
  pair.model = before_last_kick
  wait(250ms)
  pair.expect_true_greens()
  pair.expect_true_verdict()
}
