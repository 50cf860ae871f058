// What will happen if she's given no more orders. It comes from playing a copy of the walk forward
// by the real rules, so it's exact.
import ./forecast { Burst }
import ./holds { Hold }
import ./shade { Point }
import ./vector { Vector }
import ./walk { Ending, Walk }
import ./world { World }

pub type Landing = catches(Hold) | never_lands(Ending)

// The path is on board, with a point for each tick from `start` on.
pub data Flight { start: Int, path: List<Vector>, landing: Landing }

// The flight that she's on or is about to make, if there is one.
pub fn flight(take walk: Walk) -> Flight? {
  if walk.her.grip is not none and walk.her.planned_kick is none { return none }
  start = walk.tick()
  var path: List<Vector> = [walk.her_place()]
  loop {
    if walk.ending() is some(ending) {
      return Flight { start, path, landing: :never_lands(ending) }
    }

    if walk.her.planned_kick is none and walk.her.grip is some(hold) {
      return Flight { start, path, landing: :catches(hold) }
    }

    walk.advance()
    path.push(walk.her_place())
  }
}

pub data Shelter {
  burst: Burst,
  // How the tanks lie as the burst begins, or now if it has begun.
  world: World,
  // The holds that stay in shade until it's over.
  safe_holds: List<Hold>,
  // What she has still to take from it.
  dose: Int,
  // How the walk ends, if it does before the burst is over.
  ending: Ending?,
  // The walk on each tick from now to the burst's last, which only the claims below see.
  future: ProofOnly<List<Walk>>,
}

// Whether these are the walk and its next ticks, with no more orders.
spec fn plays_on_from(future: [Walk], walk: Walk) -> Bool {
  future.size > 0
    and identical(future[0], walk)
    and every i in 1..future.size { is_followed_by(future[i - 1], future[i]) }
}

spec fn is_followed_by(before: Walk, after: Walk) -> Bool {
  opaque

  identical(after, before.advanced())
}

spec fn is_sheltered(hold: Hold, world: World) -> Bool {
  opaque

  world.is_behind_a_bladder(hold.position(world))
}

spec fn stays_sheltered(hold: Hold, future: [Walk], start: Int) -> Bool {
  opaque

  every then in future { then.tick() < start or is_sheltered(hold, then.world) }
}

proof fn one_tick_more(hold: Hold, future: [Walk], next: Walk, start: Int) {
  claim stays_sheltered(hold, future + [next], start)
    == (stays_sheltered(hold, future, start)
      and (next.tick() < start or is_sheltered(hold, next.world)))
}

spec fn are_the_safe_holds(safe: [Hold], world: World, future: [Walk], start: Int) -> Bool {
  every hold: Hold {
    safe.has(hold) == (holds.all(world).has(hold) and stays_sheltered(hold, future, start))
  }
}

spec fn goes_on(future: [Walk], ticks: Int) -> Bool {
  every i, then in future { i >= ticks or then.ending() is none }
}

// Whether this is how things stand when the walk ends, or on the last of these ticks if it doesn't.
spec fn is_outcome(dose: Int, ending: Ending?, future: [Walk]) -> Bool {
  every i, then in future {
    is_last = i + 1 == future.size or then.ending() is not none
    if is_last and goes_on(future, i) { then.dose == dose and then.ending() == ending }
  }
}

// How the present or next burst will go, if there is one.
pub fn shelter(take walk: Walk) -> Shelter? {
  spec now = old walk
  claim match result {
    some(ahead) => now.outlook() == :coming(ahead.burst) or now.outlook() == :raging(ahead.burst)
    none => now.outlook() == :clear
  }

  claim if result is some(ahead) {
    plays_on_from(ahead.future, now) and now.tick() + ahead.future.size == ahead.burst.end
  }

  // A hold is called safe just if it will be in shade on every tick that's left of the burst.
  claim if result is some(ahead) {
    are_the_safe_holds(ahead.safe_holds, now.world, ahead.future, ahead.burst.start)
  }

  // She'll take just the dose that's foretold, and the walk will end just if it's said to.
  claim if result is some(ahead) {
    is_outcome(now.dose + ahead.dose, ahead.ending, ahead.future)
  }

  burst = match walk.outlook() {
    :coming(next) | :raging(next) => next
    :clear => return none
  }

  var world = walk.world, safe_holds = holds.all(walk.world), dose = 0, ending = walk.ending()
  spec var future: List<Walk> = [walk]
  if walk.tick() >= burst.start { safe_holds = in_shade(safe_holds, walk.world) }
  while walk.tick() + 1 < burst.end {
    invariant walk.tick() < burst.end and identical(walk.mission, now.mission)
    invariant plays_on_from(future, now) and now.tick() + future.size == walk.tick() + 1
    invariant identical(future[future.size - 1], walk)
    invariant are_the_safe_holds(safe_holds, now.world, future, burst.start)
    invariant (ending is none) == goes_on(future, future.size)
    invariant is_outcome(now.dose + dose, ending, future)

    walk.advance()
    spec earlier = future
    spec future = earlier + [walk]
    prove every hold: Hold {
      if holds.all(now.world).has(hold) {
        is_safe_now = walk.tick() < burst.start or is_sheltered(hold, walk.world)
        stays_sheltered(hold, future, burst.start)
          == (stays_sheltered(hold, earlier, burst.start) and is_safe_now)
      }
    } by {
      one_tick_more(hold, earlier, walk, burst.start)
    }

    if ending is none {
      dose += walk.exposure()
      ending = walk.ending()
    }

    if walk.tick() < burst.start { continue }
    if walk.tick() == burst.start { world = walk.world }
    safe_holds = in_shade(safe_holds, walk.world)
  }

  Shelter { burst, world, safe_holds, dose, ending, future: proof_only(future) }
}

fn in_shade(candidates: [Hold], world: World) -> List<Hold> {
  claim every hold: Hold {
    result.has(hold) == (candidates.has(hold) and is_sheltered(hold, world))
  }

  water = world.water()
  var shaded = List<Hold>()
  for candidate in candidates {
    is_shaded = shade.is_shaded(Point.of(candidate.position(world)), water)
    prove is_shaded == is_sheltered(candidate, world)
    if is_shaded { shaded.push(candidate) }
  }

  shaded
}

pub type Fate = unharmed | takes(dose: Int) | fails_by(Ending)

// What the burst, and any flight that she's on, will come to for her.
pub fn Shelter.fate(self, flown: Flight?) -> Fate {
  ending = if flown?.landing is some(:never_lands(adrift)) { some(adrift) } else { @ending }
  if ending is some(failure) and failure != :home { return :fails_by(failure) }
  if @dose > 0 { :takes(@dose) } else { :unharmed }
}
