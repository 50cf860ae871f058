// How she moves: by crawling from hold to hold, or by kicking off a tank and catching something.
import ./body { Body, Push, has_gained }
import ./holds { Hold }
import ./tank { Tank }
import ./ticks
import ./vector { Vector }
import ./world { World }

// Speeds are in meters a second.
pub const gentlest_kick = 1.5
pub const hardest_kick = 6.0
const crawl_speed = 3.5

const suited_mass = 130.0
const catching_reach = 1.6

// The cosine of the widest angle from a handle at which she'll kick. Much wider, and the tank that
// she sets spinning would swing back within her reach.
const least_facing = 0.65

// A kick is given as the velocity that it adds to hers, as seen on board.
pub type Order = crawl(Hold) | kick(Vector)
pub type Refusal = adrift | no_route | not_on_tank

pub data Astronaut {
  body: Body,
  // The hold that she's on or is reaching for. It's none while she's adrift.
  grip: Hold?,
  // How far she still is from that hold.
  offset: Vector = Vector {},
  route: List<Hold> = [],
  planned_kick: Vector? = none,
}

pub fn Astronaut.new(world: World, hold: Hold) -> Astronaut {
  position = hold.position(world)
  Astronaut { body: Body { mass: suited_mass, inertia: 30.0, position }, grip: hold }
}

pub fn Astronaut.held_tank(self) -> Int? {
  if @grip is some(:handle(tank, _)) { tank } else { none }
}

pub fn Astronaut.is_still(self) -> Bool {
  @offset == Vector {} and @route.is_empty() and @planned_kick is none
}

pub fn Astronaut.rests_on(self, hold: Hold) -> Bool { @grip == hold and @is_still() }

pub fn Astronaut.why_no_kick(self) -> Refusal? {
  if @grip is none { :adrift } else if @held_tank() is none { :not_on_tank } else { none }
}

// A new order replaces the one before it, unless it's refused.
pub fn Astronaut.obey(edit self, world: World, order: Order) -> Refusal? {
  claim identical(@body, old @body)
  claim if result is not none { identical(self, old self) }
  claim if order is :kick(_) { (result is none) == (old @grip is some(:handle(_, _))) }

  grip = @grip else return :adrift
  match order {
    :crawl(goal) => {
      @route = grip.route_to(world, goal) else return :no_route
      @planned_kick = none
    }
    :kick(velocity) => {
      if @why_no_kick() is some(refusal) { return refusal }
      @route = []
      @planned_kick = within_her_strength(velocity)
    }
  }

  none
}

pub fn within_her_strength(velocity: Vector) -> Vector {
  Vector.polar(velocity.length().clamp(gentlest_kick, hardest_kick), velocity.angle())
}

// The tank that she kicked off or landed on, between one tick and the next.
pub spec fn shoved_tank(was: Astronaut, now: Astronaut) -> Int? {
  if now.grip is none { was.held_tank() } else if was.grip is none { now.held_tank() } else { none }
}

// The momentum that she'd have at `place` with no push: her own if she's adrift, and otherwise that
// of being carried along by what she holds.
pub spec fn Astronaut.unpushed_momentum(self, world: World, place: Vector) -> Push {
  match @grip {
    none => @body.momentum
    some(:handle(tank, _)) if 0 <= tank < world.tanks.size =>
      Push.of(world.tanks[tank].body.velocity_at(place) * @body.mass)
    some(_) => Push.of(world.station.velocity_at(place) * @body.mass)
  }
}

// Whether she gained just the momentum that the shoved tank lost, or none if she shoved no tank.
pub spec fn is_equal_and_opposite(
  was: Astronaut,
  now: Astronaut,
  before: World,
  after: World,
) -> Bool {
  unpushed = Body { ..was.body, momentum: was.unpushed_momentum(before, now.body.position) }
  match shoved_tank(was, now) {
    some(tank) => 0 <= tank < min(before.tanks.size, after.tanks.size) and {
      (had, has) = (before.tanks[tank].body.momentum, after.tanks[tank].body.momentum)
      has_gained(unpushed, now.body, had.x - has.x, had.y - has.y)
    }
    none => has_gained(unpushed, now.body, 0, 0)
  }
}

// Moves her on by a tick, in a world that has just moved on itself.
pub fn Astronaut.advance(edit self, edit world: World) {
  claim world.tick == old world.tick

  // A kick or a landing pushes her and one tank equally and oppositely, and nothing else does.
  claim is_equal_and_opposite(old self, self, old world, world)
  claim world.is_untouched_but_for(shoved_tank(old self, self), old world)

  // She has no thrusters.
  claim if old @grip is none and @held_tank() is none { @body.momentum == old @body.momentum }

  // She never lets go, except to make a kick that was ordered, from a tank.
  claim if old @grip is not none and @grip is none {
    old @held_tank() is not none and old @planned_kick is not none
  }

  // She means to kick until she lets go, and never comes to mean it by herself.
  claim (@planned_kick is none)
    == (old @planned_kick is none or (old @grip is not none and @grip is none))

  if @grip is some(grip) {
    @crawl(world, grip)
    if @offset == Vector {} { @move_on(edit world, grip) }
  } else {
    @body.drift()
    @turn_toward(@body.velocity())
    if @hold_within_reach(world) is some(hold) { @catch_hold(edit world, hold) }
  }
}

fn Astronaut.crawl(edit self, world: World, grip: Hold) {
  @turn_toward(@offset * -1.0)
  @offset = @offset.shortened(crawl_speed * ticks.seconds_each)
  @body.position = grip.position(world) + @offset
  if grip is :handle(tank, _) {
    @body.set_velocity(world.tanks[tank].body.velocity_at(@body.position))
    @body.angle += world.tanks[tank].body.spin * ticks.seconds_each
  } else {
    @body.set_velocity(world.station.velocity_at(@body.position))
    @body.angle += world.station.spin() * ticks.seconds_each
  }
}

fn Astronaut.turn_toward(edit self, direction: Vector) {
  if direction != Vector {} { @body.angle += 0.1 * direction.turned(-@body.angle).angle() }
}

// She has reached `grip`, and takes the next step of her order.
fn Astronaut.move_on(edit self, edit world: World, grip: Hold) {
  // She has no thrusters, so whatever momentum she gains here, the tank that she was on loses.
  claim match grip {
    :handle(tank, _) if 0 <= tank < old world.tanks.size => {
      (was, now) = ((old world).tanks[tank].body.momentum, world.tanks[tank].body.momentum)
      has_gained(old @body, @body, was.x - now.x, was.y - now.y)
    }
    else => has_gained(old @body, @body, 0, 0)
  }

  if not @route.is_empty() {
    @reach_for(world, @route.remove(0))
  } else if @planned_kick is some(velocity) and grip is :handle(tank, handle) {
    @line_up_kick(edit world, tank, handle, velocity.turned(world.angle()))
  }
}

fn Astronaut.reach_for(edit self, world: World, hold: Hold) {
  @grip = hold
  @offset = @body.position - hold.position(world)
}

// She can't kick through a tank, so she first scrambles round to a handle that faces her way.
fn Astronaut.line_up_kick(edit self, edit world: World, tank: Int, handle: Int, velocity: Vector) {
  outward = world.tanks[tank].handle(handle).outward
  if outward.dot(velocity.unit()) >= least_facing {
    @kick(edit world.tanks, tank, Push.of(velocity * suited_mass))
  } else {
    step = if outward.cross(velocity) > 0.0 { 1 } else { -1 }
    @reach_for(world, :handle(tank, (handle + step).floor_mod(world.tanks[tank].handle_count())))
  }
}

fn Astronaut.kick(edit self, edit tanks: List<Tank>, kicked: Int, push: Push) {
  // She and the tank get equal and opposite pushes.
  claim has_gained(old @body, @body, push.x, push.y)
  claim has_gained((old tanks)[kicked].body, tanks[kicked].body, -push.x, -push.y)

  // A kick never moves a shelter that she didn't touch.
  claim tanks.size == old tanks.size
  claim every i in 0..tanks.size { i == kicked or identical(tanks[i], (old tanks)[i]) }

  feet = @body.position
  body.push_apart(edit @body, edit tanks[kicked].body, push, feet)
  @grip = none
  @planned_kick = none
}

// She only catches what she's closing on, or she'd catch the tank that she has just kicked.
fn Astronaut.hold_within_reach(self, world: World) -> Hold? {
  for index, tank in world.tanks {
    if @handle_within_reach(tank) is some(number) { return :handle(index, number) }
  }

  here = world.on_board(@body.position)
  velocity = world.on_board(@body.velocity() - world.station.velocity_at(@body.position))
  :rung(try world.station.rungs.find_where(rung => {
    rung.distance_to(here) <= catching_reach and velocity.dot(rung - here) > 0.0
  }))
}

fn Astronaut.handle_within_reach(self, tank: Tank) -> Int? {
  here = @body.position
  if here.distance_to(tank.body.position) > tank.extent() + catching_reach { return none }
  velocity = @body.velocity() - tank.body.velocity_at(here)
  for number in 0..tank.handle_count() {
    handle = tank.handle(number)
    if handle.position.distance_to(here) <= catching_reach and velocity.dot(handle.outward) < 0.0 {
      return number
    }
  }

  none
}

// Landing on a tank shoves it too.
fn Astronaut.catch_hold(edit self, edit world: World, hold: Hold) {
  if hold is :handle(index, _) {
    edit landed_on = world.tanks[index].body
    hands = @body.position
    push = @body.push_to_keep_up_with(landed_on)
    body.push_apart(edit @body, edit landed_on, push, hands)
  }

  @reach_for(world, hold)
}
