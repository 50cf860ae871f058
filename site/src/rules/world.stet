// The station and its tanks, as they move when nobody touches them. Positions are in the sun's
// frame, in which a loose body goes in a straight line, unless they're said to be on board.
import ./body { Body, Push }
import ./shade { Disc, Point, meets_disc }
import ./station { Station, beam_half_width }
import ./tank { Tank, cage_radius }
import ./ticks
import ./vector { Vector }

// Tethers and bumpers are damped springs, in newtons per meter and newton seconds per meter.
data Spring { stiffness: F64, damping: F64 }

const tether_spring = Spring { stiffness: 1500.0, damping: 500.0 }
const bumper_spring = Spring { stiffness: 9000.0, damping: 900.0 }

// The share of its spin that a tank loses to sloshing on each tick.
const slosh = 0.001

pub data World { station: Frozen<Station>, tanks: List<Tank>, tick: Int = 0 }

pub fn World.angle(self) -> F64 { @station.angle_at(@tick) }

// Where a position appears to someone who turns with the station.
pub fn World.on_board(self, position: Vector) -> Vector { position.turned(-@angle()) }

pub fn World.rung_position(self, rung: Int) -> Vector { @station.rungs[rung].turned(@angle()) }

// Only the tanks give shelter. A flare goes straight through the trusses.
pub fn World.water(self) -> List<Disc> {
  // It has each bladder of each tank, and nothing else.
  claim every tank in @tanks {
    every bladder in 0..tank.bladders { result.has(tank.bladder_disc(bladder)) }
  }

  claim every disc in result {
    any tank in @tanks {
      any bladder in 0..tank.bladders { disc == tank.bladder_disc(bladder) }
    }
  }

  @tanks.flat_map(tank => tank.water())
}

// What shelter means. It goes by the tanks themselves, so that it shares no slip with `water`.
pub spec fn World.is_behind_a_bladder(self, position: Vector) -> Bool {
  any tank in @tanks {
    any bladder in 0..tank.bladders { meets_disc(Point.of(position), tank.bladder_disc(bladder)) }
  }
}

pub fn World.is_shaded(self, position: Vector) -> Bool {
  claim result == @is_behind_a_bladder(position)

  shade.is_shaded(Point.of(position), @water())
}

// Whether all is as it was `before`, apart from how fast the shoved tank moves and spins.
pub spec fn World.is_untouched_but_for(self, shoved: Int?, before: World) -> Bool {
  identical(self, World { ..before, tanks: @tanks })
    and @tanks.size == before.tanks.size
    and every index, was in before.tanks {
      now = @tanks[index]
      pushed = Body { ..was.body, momentum: now.body.momentum, spin: now.body.spin }
      identical(now, if index == shoved { Tank { ..was, body: pushed } } else { was })
    }
}

// The world a tick later, if she touches nothing.
pub fn World.left_alone(take self) -> World {
  @advance()
  self
}

pub fn World.advance(edit self) {
  claim @tick == old @tick + 1

  jostle(edit @tanks, @station, @angle())
  @tick += 1
}

fn jostle(edit tanks: List<Tank>, station: Station, angle: F64) {
  for later in 0..tanks.size {
    for earlier in 0..later {
      bump_together(edit tanks[..later][earlier], edit tanks[later])
    }
  }

  for edit tank in tanks {
    pull_on_tether(edit tank, station, angle)
    bump_into_beams(edit tank, station, angle)
    tank.body.spin *= 1.0 - slosh
    tank.body.drift()
  }
}

// One tick's push along `direction`, on something that's `depth` too far the other way.
fn Spring.push(self, direction: Vector, depth: F64, velocity: Vector) -> Push {
  force = max(0.0, @stiffness * depth - @damping * velocity.dot(direction))
  Push.of(direction * (force * ticks.seconds_each))
}

fn pull_on_tether(edit tank: Tank, station: Station, angle: F64) {
  anchor = station.rungs[tank.anchor].turned(angle)
  knot = tank.handle(tank.tethered_handle()).position
  stretch = knot.distance_to(anchor) - tank.tether_length
  if stretch <= 0.0 { return }
  velocity = tank.body.velocity_at(knot) - station.velocity_at(anchor)
  tank.body.receive(tether_spring.push((anchor - knot).unit(), stretch, velocity), knot)
}

fn bump_into_beams(edit tank: Tank, station: Station, angle: F64) {
  on_board = tank.body.position.turned(-angle)
  for beam in station.beams {
    if beam.nearest_to(on_board).distance_to(on_board) > tank.extent() + beam_half_width {
      continue
    }

    for center in tank.bladder_centers() {
      contact = beam.nearest_to(center.turned(-angle)).turned(angle)
      depth = cage_radius + beam_half_width - contact.distance_to(center)
      if depth <= 0.0 { continue }
      velocity = tank.body.velocity_at(contact) - station.velocity_at(contact)
      tank.body.receive(bumper_spring.push((center - contact).unit(), depth, velocity), contact)
    }
  }
}

fn bump_together(edit first: Tank, edit second: Tank) {
  apart = first.body.position.distance_to(second.body.position)
  if apart > first.extent() + second.extent() { return }
  for here in first.bladder_centers() {
    for there in second.bladder_centers() {
      depth = 2.0 * cage_radius - here.distance_to(there)
      if depth <= 0.0 { continue }
      contact = (here + there) / 2.0
      velocity = first.body.velocity_at(contact) - second.body.velocity_at(contact)
      push = bumper_spring.push((here - there).unit(), depth, velocity)
      body.push_apart(edit first.body, edit second.body, push, contact)
    }
  }
}
