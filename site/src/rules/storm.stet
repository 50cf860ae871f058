// The rest of the storm, and how the walk ends, if she's given no more orders. Like the look at the
// next burst, it comes from playing a copy of the walk forward by the real rules.
import ./forecast { Burst }
import ./holds { Hold }
import ./lookahead { in_shade, is_sheltered, plays_on_from }
import ./walk { Ending, Walk }
import ./world { World }

pub data Finish { tick: Int, ending: Ending }

// How one burst will go.
pub data Prospect {
  burst: Burst,
  // How the tanks lie as it begins.
  world: World,
  // The holds that stay in shade for all that's left of it.
  safe: List<Hold>,
  // It's none if her walk ends before the burst begins.
  dose: Int?,
}

pub data Storm {
  origin: Walk,
  // There's one for each burst that hadn't begun by then.
  prospects: List<Prospect>,
  finish: Finish,
  // The walk on each tick from its origin on, which only the claims below see.
  future: ProofOnly<List<Walk>>,
}

// Whether the walk first has an ending on that tick, and it's that one.
spec fn Finish.comes_true(self, future: [Walk]) -> Bool {
  every then in future {
    if then.tick() < @tick {
      then.ending() is none
    } else {
      then.tick() > @tick or then.ending() == @ending
    }
  }
}

spec fn is_sheltered_during(hold: Hold, future: [Walk], burst: Burst) -> Bool {
  opaque

  every then in future {
    then.tick() < burst.start or then.tick() >= burst.end or is_sheltered(hold, then.world)
  }
}

spec fn Prospect.has_true_shelter(self, origin: Walk, future: [Walk]) -> Bool {
  (every then in future { then.tick() != @burst.start or identical(@world, then.world) })
    and every hold: Hold {
      @safe.has(hold)
        == (holds.all(origin.world).has(hold) and is_sheltered_during(hold, future, @burst))
    }
}

// Whether it has what her dose rises by in its burst, counting no tick after `last`.
spec fn Prospect.has_true_dose(self, future: [Walk], last: Int) -> Bool {
  (@dose is none) == (last < @burst.start) and every before in future {
    every after in future {
      if @dose is some(dose)
          and before.tick() == @burst.start - 1
          and after.tick() == min(last, @burst.end - 1) {
        dose == after.dose - before.dose
      }
    }
  }
}

// This takes too long to do between two frames.
pub fn foretell(origin: Walk) -> Storm {
  claim identical(result.origin, origin)
  claim result.prospects.map(prospect => prospect.burst)
    == origin.mission.forecast.bursts.filter(burst => burst.start > origin.tick())

  // The future is the real one, and reaches both the finish and the end of every burst.
  claim plays_on_from(result.future, origin)
  claim origin.tick() <= result.finish.tick < origin.tick() + result.future.size
  claim every prospect in result.prospects {
    prospect.burst.end <= origin.tick() + result.future.size
  }

  // What's foretold comes true in it.
  claim result.finish.comes_true(result.future)
  claim every prospect in result.prospects { prospect.has_true_shelter(origin, result.future) }
  claim every prospect in result.prospects {
    prospect.has_true_dose(result.future, result.finish.tick)
  }

  var rehearsal = Rehearsal {
    origin,
    walk: origin,
    finish: finish_of(origin),
    future: proof_only([origin]),
  }

  bursts = origin.mission.forecast.bursts
  for index, burst in bursts {
    invariant every later in bursts[index..] {
      later.start <= origin.tick() or rehearsal.walk.tick() < later.start
    }

    if burst.start > origin.tick() { rehearsal.sit_out(burst) }
  }

  loop {
    if rehearsal.finish is some(finish) {
      return Storm { origin, prospects: rehearsal.prospects, finish, future: rehearsal.future }
    }

    rehearsal.advance()
  }
}

// A copy of the walk. It plays on past its finish, since later bursts still have their shelter.
type Rehearsal {
  origin: Walk,
  walk: Walk,
  prospects: List<Prospect> = [],
  finish: Finish?,
  future: ProofOnly<List<Walk>>,
}
  claim plays_on_from(@future, @origin) and identical(@future[@future.size - 1], @walk)
  claim every i, then in @future { then.tick() == @origin.tick() + i }
  claim match @finish {
    some(finish) => @origin.tick() <= finish.tick <= @walk.tick() and finish.comes_true(@future)
    none => every then in @future { then.ending() is none }
  }
  claim every prospect in @prospects { prospect.burst.end <= @walk.tick() + 1 }
  claim every prospect in @prospects { prospect.has_true_shelter(@origin, @future) }
  claim every prospect in @prospects {
    prospect.has_true_dose(@future, @finish?.tick else @walk.tick())
  }

fn finish_of(walk: Walk) -> Finish? { Finish { tick: walk.tick(), ending: try walk.ending() } }

fn Rehearsal.advance(edit self) {
  claim identical(@origin, old @origin) and identical(@prospects, old @prospects)
  claim @walk.tick() == old @walk.tick() + 1
    and identical(@future, proof_only(old @future + [@walk]))
  claim @finish == if old @finish is none { finish_of(@walk) } else { old @finish }

  @walk.advance()
  @future = proof_only(@future + [@walk])
  if @finish is none { @finish = finish_of(@walk) }
}

fn Rehearsal.sit_out(edit self, burst: Burst) {
  proved require @walk.tick() < burst.start
  claim identical(@origin, old @origin) and @walk.tick() == burst.end - 1
  claim @prospects.map(it => it.burst) == old @prospects.map(it => it.burst) + [burst]

  while @walk.tick() + 1 < burst.start { @advance() }

  dose_before = @walk.dose
  var found = Prospect { burst, world: @walk.world, safe: holds.all(@origin.world), dose: none }
  for tick in burst.start..burst.end {
    invariant @walk.tick() == tick - 1 and found.burst == burst
    invariant found.has_true_shelter(@origin, @future)
    invariant found.has_true_dose(@future, @finish?.tick else @walk.tick())

    is_outside = @finish is none
    spec past: List<Walk> = @future
    @advance()
    prove every hold: Hold {
      is_sheltered_during(hold, @future, burst)
        == (is_sheltered_during(hold, past, burst) and is_sheltered(hold, @walk.world))
    } by {
      one_tick_more(hold, past, @future, @walk, burst)
    }

    if tick == burst.start { found.world = @walk.world }
    if is_outside { found.dose = @walk.dose - dose_before }
    found.safe = in_shade(found.safe, @walk.world)
  }

  @prospects.push(found)
}

proof fn one_tick_more(hold: Hold, past: [Walk], future: [Walk], now: Walk, burst: Burst) {
  require identical(future, past + [now]) and burst.start <= now.tick() < burst.end
  claim is_sheltered_during(hold, future, burst)
    == (is_sheltered_during(hold, past, burst) and is_sheltered(hold, now.world))
}
