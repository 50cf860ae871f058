// What will happen if she's given no more orders. It comes from playing a copy of the walk forward
// by the real rules, so it's exact.
import ./forecast { Burst }
import ./holds { Hold }
import ./shade { Point }
import ./vector { Vector }
import ./walk { Ending, Walk }
import ./world { World }

pub type Landing = catches(Hold) | never_lands(Ending)

// The path is on board, with a point for each tick from `start` on.
pub data Flight { start: Int, path: List<Vector>, landing: Landing }

// The flight that she's on or is about to make, if there is one.
pub fn flight(take walk: Walk) -> Flight? {
  if walk.her.grip is not none and walk.her.planned_kick is none { return none }
  start = walk.tick()
  var path: List<Vector> = [walk.her_place()]
  loop {
    if walk.ending() is some(ending) {
      return Flight { start, path, landing: :never_lands(ending) }
    }

    if walk.her.planned_kick is none and walk.her.grip is some(hold) {
      return Flight { start, path, landing: :catches(hold) }
    }

    walk.advance()
    path.push(walk.her_place())
  }
}

pub data Shelter {
  burst: Burst,
  // How the tanks lie as the burst begins, or now if it has begun.
  world: World,
  // Item n has the holds that are in shade on each of its last n ticks.
  safe_for: List<List<Hold>>,
  // What she has still to take from it.
  dose: Int,
  // Whether the walk lasts until it begins.
  is_met: Bool,
  // How the walk ends, if it does before the burst is over.
  ending: Ending?,
  // The walk on each tick from now to the burst's last, which only the claims below see.
  future: ProofOnly<List<Walk>>,
}

// The holds that stay in shade for as much of the burst as is left on this tick.
pub fn Shelter.safe_holds(self, tick: Int) -> [Hold] {
  @safe_for[@burst.end - max(tick, @burst.start)]
}

// Whether these are the walk and its next ticks, with no more orders.
pub spec fn plays_on_from(future: [Walk], walk: Walk) -> Bool {
  future.size > 0
    and identical(future[0], walk)
    and every i in 1..future.size { is_followed_by(future[i - 1], future[i]) }
}

spec fn is_followed_by(before: Walk, after: Walk) -> Bool {
  opaque

  identical(after, before.advanced())
}

pub spec fn is_sheltered(hold: Hold, world: World) -> Bool {
  opaque

  world.is_behind_a_bladder(hold.position(world))
}

spec fn stays_sheltered(hold: Hold, future: [Walk], start: Int) -> Bool {
  opaque

  every then in future { then.tick() < start or is_sheltered(hold, then.world) }
}

spec fn are_the_safe_holds(safe: [Hold], world: World, future: [Walk], start: Int) -> Bool {
  every hold: Hold {
    safe.has(hold) == (holds.all(world).has(hold) and stays_sheltered(hold, future, start))
  }
}

spec fn goes_on(future: [Walk], ticks: Int) -> Bool {
  every i, then in future { i >= ticks or then.ending() is none }
}

// Whether this is how things stand when the walk ends, or on the last of these ticks if it doesn't.
spec fn is_outcome(dose: Int, ending: Ending?, future: [Walk]) -> Bool {
  every i, then in future {
    is_last = i + 1 == future.size or then.ending() is not none
    if is_last and goes_on(future, i) { then.dose == dose and then.ending() == ending }
  }
}

// How the present or next burst will go, if there is one.
pub fn shelter(take walk: Walk) -> Shelter? {
  spec now = old walk
  claim match result {
    some(ahead) => now.outlook() == :coming(ahead.burst) or now.outlook() == :raging(ahead.burst)
    none => now.outlook() == :clear
  }

  claim if result is some(ahead) {
    plays_on_from(ahead.future, now) and now.tick() + ahead.future.size == ahead.burst.end
  }

  // Now or on any later tick, a hold is called safe just if it will be in shade on every tick
  // that's then left of the burst.
  claim if result is some(ahead) {
    every tick in now.tick()..ahead.burst.end {
      from = max(tick, ahead.burst.start)
      are_the_safe_holds(ahead.safe_holds(tick), now.world, ahead.future, from)
    }
  }

  // She'll take just the dose that's foretold, and the walk will end just if it's said to.
  claim if result is some(ahead) {
    is_outcome(now.dose + ahead.dose, ahead.ending, ahead.future)
  }

  claim if result is some(ahead) {
    ahead.is_met == goes_on(ahead.future, ahead.burst.start - now.tick())
  }

  burst = match walk.outlook() {
    :coming(next) | :raging(next) => next
    :clear => return none
  }

  every_hold = holds.all(walk.world)
  var worlds = List<World>(), dose = 0, ending = walk.ending()
  var is_met = walk.tick() >= burst.start
  spec var future: List<Walk> = [walk]
  if walk.tick() >= burst.start { worlds.push(walk.world) }
  while walk.tick() + 1 < burst.end {
    invariant plays_on_from(future, now) and now.tick() + future.size == walk.tick() + 1
    invariant identical(future[future.size - 1], walk)
    invariant worlds.size == max(0, walk.tick() + 1 - max(now.tick(), burst.start))
    invariant (ending is none) == goes_on(future, future.size)
    invariant is_met == (walk.tick() >= burst.start and goes_on(future, burst.start - now.tick()))

    // The prover finds these two by itself, but they say what the loop is gathering.
    invariant is_last_stretch(worlds, future, walk.tick() + 1)
    invariant is_outcome(now.dose + dose, ending, future)

    walk.advance()
    spec future = future + [walk]
    if ending is none {
      dose += walk.exposure()
      is_met = walk.tick() >= burst.start
      ending = walk.ending()
    }

    if walk.tick() >= burst.start { worlds.push(walk.world) }
  }

  safe_for = in_shade_to_the_end(every_hold, worlds)
  prove every from in burst.end - worlds.size..burst.end {
    are_the_safe_holds(safe_for[burst.end - from], now.world, future, from)
  } by {
    prove every hold: Hold {
      if every_hold.has(hold) {
        is_sheltered_for(hold, burst.end - from, worlds) == stays_sheltered(hold, future, from)
      }
    } by {
      counts_back(hold, worlds, future, from, burst.end)
    }
  }

  Shelter { burst, world: worlds[0], safe_for, dose, is_met, ending, future: proof_only(future) }
}

// Item n has the candidates that are in shade in each of the last n worlds. Going backward means
// that a hold needn't be looked at again once the sun has found it.
fn in_shade_to_the_end(candidates: [Hold], worlds: [World]) -> List<List<Hold>> {
  claim result.size == worlds.size + 1
  claim every n, safe in result { are_safe_for(safe, n, candidates, worlds) }

  var safe_for: List<List<Hold>> = [copy candidates]
  for n in 0..worlds.size {
    invariant safe_for.size == n + 1
    invariant every count, safe in safe_for { are_safe_for(safe, count, candidates, worlds) }

    safe_for.push(in_shade(safe_for[n], worlds[worlds.size - 1 - n]))
  }

  safe_for
}

spec fn is_sheltered_for(hold: Hold, count: Int, worlds: [World]) -> Bool {
  opaque

  every i, world in worlds { i < worlds.size - count or is_sheltered(hold, world) }
}

spec fn are_safe_for(safe: [Hold], count: Int, candidates: [Hold], worlds: [World]) -> Bool {
  every hold: Hold {
    safe.has(hold) == (candidates.has(hold) and is_sheltered_for(hold, count, worlds))
  }
}

// Whether these are the worlds of the last few of those ticks, which end just before `end`.
spec fn is_last_stretch(worlds: [World], future: [Walk], end: Int) -> Bool {
  worlds.size <= future.size
    and (every i, then in future { then.tick() == end - future.size + i })
    and every i, world in worlds {
      identical(world, future[future.size - worlds.size + i].world)
    }
}

// Counting back from the end comes to the same as going by the tick.
proof fn counts_back(hold: Hold, worlds: [World], future: [Walk], from: Int, end: Int) {
  require is_last_stretch(worlds, future, end) and 0 <= end - from <= worlds.size
  claim is_sheltered_for(hold, end - from, worlds) == stays_sheltered(hold, future, from)

  earlier = future.size - worlds.size
  prove every i in earlier..future.size { identical(future[i].world, worlds[i - earlier]) }
}

pub fn in_shade(candidates: [Hold], world: World) -> List<Hold> {
  claim every hold: Hold {
    result.has(hold) == (candidates.has(hold) and is_sheltered(hold, world))
  }

  water = world.water()
  var shaded = List<Hold>()
  for candidate in candidates {
    is_shaded = shade.is_shaded(Point.of(candidate.position(world)), water)
    prove is_shaded == is_sheltered(candidate, world)
    if is_shaded { shaded.push(candidate) }
  }

  shaded
}

pub type Fate = unharmed | takes(dose: Int) | fails_by(Ending)

// What the burst, and any flight that she's on, will come to for her.
pub fn Shelter.fate(self, flown: Flight?) -> Fate {
  ending = if flown?.landing is some(:never_lands(adrift)) { some(adrift) } else { @ending }
  if ending is some(failure) and failure != :home { return :fails_by(failure) }
  if @dose > 0 { :takes(@dose) } else { :unharmed }
}
