// Things that drift and spin, and the pushes that they give each other.
import ./ticks
import ./vector { Vector }

// Momentum, in thousandths of a newton second. It's counted in whole numbers, so that rounding
// can't make what one body gains differ from what the other loses.
pub data Push { x: Int = 0, y: Int = 0 }

const units_per_newton_second = 1000.0

pub fn Push.of(newton_seconds: Vector) -> Push {
  units = newton_seconds * units_per_newton_second
  Push { x: whole(units.x), y: whole(units.y) }
}

fn whole(units: F64) -> Int { units.round().to_int() else panic("a push isn't finite") }

pub fn Push.newton_seconds(self) -> Vector { Vector(F64(@x), F64(@y)) / units_per_newton_second }

pub fn Push.minus(self, other: Push) -> Push { Push { x: @x - other.x, y: @y - other.y } }

// `mass` is in kilograms, `inertia` in kilogram square meters and `spin` in radians a second.
pub data Body {
  mass: F64,
  inertia: F64,
  position: Vector = Vector {},
  momentum: Push = Push {},
  angle: F64 = 0.0,
  spin: F64 = 0.0,
}

pub fn Body.velocity(self) -> Vector { @momentum.newton_seconds() / @mass }

// How fast a point moves if it's fixed to this body.
pub fn Body.velocity_at(self, point: Vector) -> Vector {
  @velocity() + (point - @position).quarter_turned() * @spin
}

// How much a push changes this body's velocity, in meters a second.
pub fn Body.speed_from(self, push: Push) -> F64 { push.newton_seconds().length() / @mass }

pub fn Body.set_velocity(edit self, velocity: Vector) { @momentum = Push.of(velocity * @mass) }

pub fn Body.drift(edit self) {
  @position += @velocity() * ticks.seconds_each
  @angle += @spin * ticks.seconds_each
}

// A push that's off center spins the body as well.
pub fn Body.receive(edit self, push: Push, at: Vector) {
  @momentum = Push { x: @momentum.x + push.x, y: @momentum.y + push.y }
  @spin += (at - @position).cross(push.newton_seconds()) / @inertia
}

// The push on this body's center that leaves it moving with the part of `other` that it touches,
// once `other` has had the opposite push.
pub fn Body.push_to_keep_up_with(self, other: Body) -> Push {
  gap = other.velocity_at(@position) - @velocity()
  reduced_mass = @mass * other.mass / (@mass + other.mass)

  // An off-center push turns `other` as well, and that closes part of the gap.
  across = (@position - other.position).quarter_turned()
  closed_by_turning =
    across * (gap.dot(across) / (other.inertia / reduced_mass + across.dot(across)))
  Push.of((gap - closed_by_turning) * reduced_mass)
}

// Whether a body's momentum has changed by exactly this much.
pub spec fn has_gained(was: Body, now: Body, x: Int, y: Int) -> Bool {
  now.momentum.x - was.momentum.x == x and now.momentum.y - was.momentum.y == y
}

// Two bodies push on each other at one point. `push` is what the first one gets.
pub fn push_apart(edit first: Body, edit second: Body, push: Push, at: Vector) {
  claim has_gained(old first, first, push.x, push.y)
  claim has_gained(old second, second, -push.x, -push.y)

  first.receive(push, at)
  second.receive(Push { x: -push.x, y: -push.y }, at)
}
