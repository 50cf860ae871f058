// Everything that she can hold on to, and the ways from one hold to another.
import math { tau }
import ./vector { Vector }
import ./world { World }

// A tether has knots to pull herself along by. They're numbered from 1, at the station's end.
pub const knot_count = 3

pub type Hold = rung(Int) | knot(tank: Int, number: Int) | handle(tank: Int, number: Int)

pub fn all(world: World) -> List<Hold> {
  var found = List.filled_by(world.station.rungs.size, rung => Hold.rung(rung))
  for index, tank in world.tanks {
    for number in 1..=knot_count { found.push(:knot(index, number)) }
    for number in 0..tank.handle_count() { found.push(:handle(index, number)) }
  }

  found
}

// The point that's `share` of the way along a tether. A slack one lies in an S.
pub fn along_tether(world: World, index: Int, share: F64) -> Vector {
  tank = world.tanks[index]
  anchor = world.rung_position(tank.anchor)
  chord = tank.handle(tank.tethered_handle()).position - anchor
  slack = max(0.0, 1.0 - chord.length() / tank.tether_length)
  anchor + chord * share + chord.quarter_turned() * (0.5 * slack * (share * tau).sin())
}

pub fn Hold.position(self, world: World) -> Vector {
  match self {
    :rung(rung) => world.rung_position(rung)
    :knot(tank, number) => along_tether(world, tank, F64(number) / F64(knot_count + 1))
    :handle(tank, number) => world.tanks[tank].handle(number).position
  }
}

// Where it is, on board.
pub fn Hold.place(self, world: World) -> Vector { world.on_board(@position(world)) }

pub fn Hold.neighbors(self, world: World) -> List<Hold> {
  var found = List<Hold>()
  match self {
    :rung(rung) => {
      for other in world.station.rungs_beside(rung) { found.push(:rung(other)) }
      for index, tank in world.tanks {
        if tank.anchor == rung { found.push(:knot(index, 1)) }
      }
    }
    :knot(index, number) => {
      tank = world.tanks[index]
      far_end = Hold.handle(index, tank.tethered_handle())
      found.push(if number == 1 { :rung(tank.anchor) } else { :knot(index, number - 1) })
      found.push(if number == knot_count { far_end } else { :knot(index, number + 1) })
    }
    :handle(index, number) => {
      tank = world.tanks[index]
      for other in tank.handles_beside(number) { found.push(:handle(index, other)) }
      if number == tank.tethered_handle() { found.push(:knot(index, knot_count)) }
    }
  }

  found
}

// The neighbor that lies most nearly in a direction, unless none lies that way at all.
pub fn Hold.neighbor_toward(self, world: World, direction: Vector) -> Hold? {
  here = @position(world)
  var best: Hold? = none, best_match = 0.15
  for hold in @neighbors(world) {
    alignment = (hold.position(world) - here).unit().dot(direction.unit())
    if alignment > best_match { (best, best_match) = (hold, alignment) }
  }

  best
}

// The fewest holds that lead to `goal`, leaving out this one. It's none if there's a gap.
pub fn Hold.route_to(self, world: World, goal: Hold) -> List<Hold>? {
  // The search spreads out from the goal, so that each hold learns which one comes after it.
  var next_after = Map<Hold, Hold>(), waiting = Deque<Hold>()
  next_after[goal] = goal
  waiting.push_back(goal)
  while not next_after.has(self) {
    hold = try waiting.pop_front()
    for neighbor in hold.neighbors(world) {
      if next_after.has(neighbor) { continue }
      next_after[neighbor] = hold
      waiting.push_back(neighbor)
    }
  }

  var route = List<Hold>(), here = self
  while here != goal {
    here = next_after.get(here) else panic("the search skipped a hold")
    route.push(here)
  }

  route
}
