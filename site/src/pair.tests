// Plays the page beside a walk of the test's own, which is given the same orders on the same ticks.
import test_tabs { BrowserTab, TestColor, wait }
import ./player { click_on, color_of, drag_by, open_mission, point_to, text_of }
import ./rules/astronaut { Order }
import ./rules/fixtures { clearance, played_to }
import ./rules/holds
import ./rules/missions { Shift }
import ./rules/vector { Vector }
import ./rules/walk { Walk }
import ./wording

pub data Pair { tab: BrowserTab, model: Walk }

pub fn open_pair(chosen: Shift) -> Pair {
  Pair { tab: open_mission(wording.title(chosen)), model: Walk(chosen.mission()) }
}

pub fn Pair.give(edit self, order: Order) {
  expect @model.obey(order) is none
  match order {
    :crawl(hold) => click_on(@tab, hold.place(@model.world))
    :kick(velocity) => {
      drag_by(@tab, velocity / 0.4)
      @expect_true_verdict(course: "With this kick")

      // Time stands still during the aim, while the list of bursts catches up.
      wait(250ms)
      @tab.pointer_up()
    }
  }

  // The pointer's ring would hide some holds.
  point_to(@tab, Vector(42.0, 42.0))
}

pub fn Pair.crawl_to(edit self, place: Vector) {
  @give(:crawl(@model.hold_near(place) else panic("there's no hold there")))
}

pub fn Pair.play_to(edit self, tick: Int, ticks_a_second: Int = 60) {
  wait(1s * (tick - @model.tick()) / ticks_a_second)
  @model = played_to(@model, tick, past_its_end: true)
  expect text_of(@tab, ".dose") == "Dose {wording.dose(@model.dose)} of 100"
}

// What really comes of a burst: her dose, and how far each hold gets into the sun at its worst.
data Outcome { dose: Int, worst_clearances: List<F64> }

fn sit_out_burst(from: Walk) -> Outcome {
  burst =
    from.mission.forecast.bursts.first_where(it => from.tick() < it.end) else panic("no burst")
  every_hold = holds.all(from.world)
  var played = copy from, worst_clearances = List.filled(every_hold.size, -9.0)
  for tick in max(from.tick(), burst.start)..burst.end {
    while played.tick() < tick { played.advance() }
    for i, hold in every_hold {
      margin = clearance(played.world.tanks, hold.position(played.world))
      worst_clearances[i] = max(worst_clearances[i], margin)
    }
  }

  Outcome { dose: played.dose - from.dose, worst_clearances }
}

pub fn Pair.expect_true_verdict(self, course: Str = "As things stand") {
  dose = sit_out_burst(@model).dose
  expected = if dose == 0 { "she's safe" } else { "she takes {wording.dose(dose)}" }
  expect text_of(@tab, ".verdict") == "{course}, {expected}."
}

// Her glow, and the halos of the dots beside it, can tint a dot slightly.
fn is_green(color: TestColor) -> Bool {
  (Int(color.r) - 95).abs() + (Int(color.g) - 240).abs() + (Int(color.b) - 200).abs() < 30
}

// She has to be still, or her route or her flight would be drawn over some holds.
pub fn Pair.expect_true_greens(self) {
  expect @model.her.is_still() and @model.her.grip is not none
  worst = sit_out_burst(@model).worst_clearances
  places = holds.all(@model.world).map(hold => hold.place(@model.world))
  var safe_places = List<Vector>()
  for i, place in places {
    if worst[i] < 0.0 { safe_places.push(place) }
  }

  for i, place in places {
    // She hides the holds that she's on, and a green dot hides any hold that's right beside it.
    if place.distance_to(@model.her_place()) < 3.0 { continue }
    if worst[i] < 0.0 {
      expect is_green(color_of(@tab, place))
    } else if safe_places.all(other => other.distance_to(place) > 0.7) {
      expect not is_green(color_of(@tab, place))
    }
  }
}
