// What will happen if she's given no more orders. It comes from playing a copy of the walk forward
// by the real rules, so it's exact.
import ./forecast { Burst }
import ./holds { Hold }
import ./shade { Point }
import ./vector { Vector }
import ./walk { Ending, Walk }
import ./world { World }

pub type Landing = catches(Hold) | never_lands(Ending)

// The path is on board, with a point for each tick from `start` on.
pub data Flight { start: Int, path: List<Vector>, landing: Landing }

// The flight that she's on or is about to make, if there is one.
pub fn flight(take walk: Walk) -> Flight? {
  if walk.her.grip is not none and walk.her.planned_kick is none { return none }
  start = walk.tick()
  var path: List<Vector> = [walk.her_place()]
  loop {
    if walk.ending() is some(ending) {
      return Flight { start, path, landing: :never_lands(ending) }
    }

    if walk.her.planned_kick is none and walk.her.grip is some(hold) {
      return Flight { start, path, landing: :catches(hold) }
    }

    walk.advance()
    path.push(walk.her_place())
  }
}

pub data Shelter {
  burst: Burst,
  // How the tanks lie as the burst begins, or now if it has begun.
  world: World,
  // The holds that stay in shade until it's over.
  safe_holds: List<Hold>,
  // What she has still to take from it.
  dose: Int,
}

// How the present or next burst will go, if there is one.
pub fn shelter(take walk: Walk) -> Shelter? {
  burst = match walk.outlook() {
    :coming(next) | :raging(next) => next
    :clear => return none
  }

  var found = Shelter { burst, world: walk.world, safe_holds: holds.all(walk.world), dose: 0 }
  if walk.tick() >= burst.start { keep_shaded(edit found.safe_holds, walk.world) }
  var is_outside = true
  while walk.tick() + 1 < burst.end {
    if walk.ending() == :home { is_outside = false }
    walk.advance()
    if walk.tick() < burst.start { continue }
    if walk.tick() == burst.start { found.world = walk.world }
    if is_outside { found.dose += walk.exposure() }
    keep_shaded(edit found.safe_holds, walk.world)
  }

  found
}

fn keep_shaded(edit candidates: List<Hold>, world: World) {
  water = world.water()
  candidates.retain(hold => shade.is_shaded(Point.of(hold.position(world)), water))
}
