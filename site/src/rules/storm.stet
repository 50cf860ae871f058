// The rest of the storm, and how the walk ends, if she's given no more orders. Like the look at the
// next burst, it comes from playing a copy of the walk forward by the real rules.
import ./forecast { Burst }
import ./holds { Hold }
import ./lookahead { in_shade, is_sheltered }
import ./walk { Ending, Walk }
import ./world { World }

pub data Finish { tick: Int, ending: Ending }

// How one burst will go.
pub data Prospect {
  burst: Burst,
  // How the tanks lie as it begins.
  world: World,
  // The holds that stay in shade for all that's left of it.
  safe: List<Hold>,
  // It's none if her walk ends before the burst begins.
  dose: Int?,
}

// There's a prospect for each burst that hadn't begun by `origin`.
pub data Storm { origin: Walk, prospects: List<Prospect>, finish: Finish }

// The walk on a later tick, with no more orders.
spec fn played_to(origin: Walk, tick: Int) -> Walk {
  if tick <= origin.tick() { origin } else { played_to(origin, tick - 1).advanced() }
}

spec fn goes_on_until(origin: Walk, until: Int) -> Bool {
  every tick in origin.tick()..until { played_to(origin, tick).ending() is none }
}

spec fn Finish.comes_true(self, origin: Walk) -> Bool {
  @tick >= origin.tick()
    and goes_on_until(origin, @tick)
    and played_to(origin, @tick).ending() == @ending
}

spec fn are_shaded_during(safe: [Hold], origin: Walk, start: Int, end: Int) -> Bool {
  every hold: Hold {
    safe.has(hold)
      == (holds.all(origin.world).has(hold)
        and every tick in start..end { is_sheltered(hold, played_to(origin, tick).world) })
  }
}

spec fn Prospect.has_true_shelter(self, origin: Walk) -> Bool {
  identical(@world, played_to(origin, @burst.start).world)
    and are_shaded_during(@safe, origin, @burst.start, @burst.end)
}

// Whether it has what her dose rises by in its burst, counting no tick after `last`.
spec fn Prospect.has_true_dose(self, origin: Walk, last: Int) -> Bool {
  before = played_to(origin, @burst.start - 1).dose
  after = played_to(origin, min(last, @burst.end - 1)).dose
  match @dose {
    some(dose) => last >= @burst.start and dose == after - before
    none => last < @burst.start
  }
}

// This takes too long to do between two frames.
pub fn foretell(origin: Walk) -> Storm {
  claim identical(result.origin, origin)
  claim result.prospects.map(prospect => prospect.burst)
    == origin.mission.forecast.bursts.filter(burst => burst.start > origin.tick())

  // What's foretold comes true, for every burst.
  claim result.finish.comes_true(origin)
  claim every prospect in result.prospects { prospect.has_true_shelter(origin) }
  claim every prospect in result.prospects { prospect.has_true_dose(origin, result.finish.tick) }

  var rehearsal = Rehearsal { origin, walk: origin, finish: finish_of(origin) }
  var prospects = List<Prospect>()
  for burst in origin.mission.forecast.bursts {
    if burst.start > origin.tick() { prospects.push(rehearsal.sit_out(burst)) }
  }

  loop {
    if rehearsal.finish is some(finish) { return Storm { origin, prospects, finish } }
    rehearsal.advance()
  }
}

// A copy of the walk. It plays on past its finish, since later bursts still have their shelter.
type Rehearsal { origin: Walk, walk: Walk, finish: Finish? }

fn finish_of(walk: Walk) -> Finish? { Finish { tick: walk.tick(), ending: try walk.ending() } }

fn Rehearsal.advance(edit self) {
  @walk.advance()
  if @finish is none { @finish = finish_of(@walk) }
}

fn Rehearsal.sit_out(edit self, burst: Burst) -> Prospect {
  while @walk.tick() + 1 < burst.start { @advance() }
  dose_before = @walk.dose
  var world = @walk.world, safe = holds.all(@origin.world), dose: Int? = none
  for tick in burst.start..burst.end {
    is_outside = @finish is none
    @advance()
    if tick == burst.start { world = @walk.world }
    if is_outside { dose = @walk.dose - dose_before }
    safe = in_shade(safe, @walk.world)
  }

  Prospect { burst, world, safe, dose }
}
