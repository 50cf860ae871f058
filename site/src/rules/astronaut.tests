import math { tau }
import ./tank { BladderCount }
import ./fixtures { tank_at, world_with }

data Scene { world: World, her: Astronaut }

// The first tank lies level, 12 m below the beam, with its handle 1 on top. The second is below it.
fn scene_from(hold: Hold) -> Scene {
  place = world_with([tank_at(Vector(6.0, 12.0)), tank_at(Vector(6.0, 30.0))])
  Scene { her: Astronaut(place, hold), world: place }
}

fn Scene.order(edit self, order: Order) -> Refusal? { @her.obey(@world, order) }

fn Scene.run(edit self, count: Int) {
  for _ in 0..count {
    @world.advance()
    @her.advance(edit @world)
  }
}

test "she crawls 8 m in a little over two seconds" {
  var scene = scene_from(:rung(0))
  expect scene.order(:crawl(:rung(4))) is none
  scene.run(130)
  expect not scene.her.rests_on(:rung(4))
  scene.run(15)
  expect scene.her.rests_on(:rung(4))
}

test "a kick sends her one way, and a tank of three times her mass the other way a third as fast" {
  var scene = scene_from(:handle(0, 1))
  expect scene.order(:kick(Vector(0.0, -3.0))) is none
  scene.run(1)
  expect scene.her.grip is none
  expect scene.her.body.momentum == Push { y: -390_000 }
  expect scene.world.tanks[0].body.momentum == Push { y: 390_000 }
  expect scene.world.tanks[0].body.velocity() == Vector(0.0, 1.0)
  scene.run(240)
  expect scene.her.rests_on(:rung(3))
}

test "a kick from any handle, in any direction, gets her clear and makes no momentum" (
  x: i8,
  y: i8,
) {
  var scene = scene_from(:handle(0, each(0..12)))
  wanted = Vector(F64(x), F64(y)) / 10.0
  expect scene.order(:kick(wanted)) is none
  while scene.her.grip is not none and scene.world.tick < 300 { scene.run(1) }
  scene.run(30)
  expect scene.her.grip is none
  expect scene.her.body.velocity().distance_to(within_her_strength(wanted)) < 0.001
  (hers, tanks) = (scene.her.body.momentum, scene.world.tanks[0].body.momentum)
  expect (hers.x + tanks.x, hers.y + tanks.y) == (0, 0)
}

test "a kick along a tank's side gets her clear of its far end" {
  var scene = scene_from(:handle(0, 2))
  expect scene.order(:kick(Vector(-12.7, -7.4))) is none
  while scene.her.grip is not none and scene.world.tick < 300 { scene.run(1) }
  scene.run(45)
  expect scene.her.grip is none
}

// A gentler kick takes the same path more slowly, and from further round she'd only scramble first.
test "no kick off a still tank of any size brings her back to it" {
  var tank = Tank(each(2, 3, 4), 5, 99.0)
  tank.body.position = Vector(0.0, 50.0)
  place = world_with([tank])
  handle = each(0..tank.handle_count())
  for degrees in -90..=90 {
    var scene = Scene { her: Astronaut(place, :handle(0, handle)), world: copy place }
    aim = tank.handle(handle).outward.turned(tau * F64(degrees) / 360.0) * hardest_kick
    expect scene.order(:kick(aim)) is none
    while scene.her.grip is not none and scene.world.tick < 300 { scene.run(1) }
    scene.run(120)
    expect scene.her.grip is none
  }
}

test "landing on a tank shoves it along" {
  var scene = scene_from(:handle(0, 7))
  expect scene.order(:kick(Vector(0.0, 4.0))) is none
  scene.run(240)
  expect scene.her.held_tank() == 1
  expect scene.world.tanks[1].body.velocity().distance_to(Vector(0.0, 1.0)) < 0.001
}

fn scene_adrift(tank: Tank, position: Vector, velocity: Vector) -> Scene {
  place = world_with([tank])
  var her = Astronaut { ..Astronaut(place, :rung(0)), grip: none }
  her.body.position = position
  her.body.set_velocity(velocity)
  Scene { her, world: place }
}

fn Scene.land(edit self) {
  while @her.grip is none and @world.tick < 600 { @run(1) }
  expect @her.held_tank() == 0
}

test "landing on the end of a still tank slows her down" {
  var small = Tank(2, 5, 99.0)
  small.body.position = Vector(0.0, 30.0)
  var scene = scene_adrift(small, Vector(4.4, 24.0), Vector(0.0, 6.0))
  scene.land()
  expect scene.her.body.velocity().length() < 6.0
  scene.run(1)
  expect scene.her.body.velocity().length() < 6.0
}

fn energy(of: Body) -> F64 {
  (of.mass * of.velocity().dot(of.velocity()) + of.inertia * of.spin * of.spin) / 2.0
}

test "however she lands on a tank, she's left moving with it, and the two gain no energy" (
  bladders: BladderCount,
  angle: i8,
  spin: i8,
  sideways: i8,
  speed: u8,
) {
  var tank = Tank(bladders, 5, 99.0)
  tank.body.position = Vector(0.0, 30.0)
  tank.body.angle = F64(angle) / 40.0
  tank.body.spin = F64(spin) / 200.0

  // She heads for one point or another along the tank's length.
  target = tank.body.position + Vector.polar(F64(sideways) / 128.0 * tank.extent(), tank.body.angle)
  velocity = Vector(0.0, 3.0 + F64(speed) / 40.0)
  var scene = scene_adrift(tank, target - Vector(0.0, 15.0), velocity)
  before = energy(scene.her.body) + energy(tank.body)

  // The tank may have turned out of her way by the time that she gets there.
  while scene.her.grip is none and scene.world.tick < 600 { scene.run(1) }
  if scene.her.grip is none { return }

  (hers, tanks) = (scene.her.body, scene.world.tanks[0].body)
  expect hers.velocity().distance_to(tanks.velocity_at(hers.position)) < 0.001
  expect energy(hers) + energy(tanks) <= before
}

// Runs a tick, and measures her velocity by how far she goes, without asking for her momentum.
fn Scene.measure_velocity(edit self) -> Vector {
  from = @her.body.position
  @run(1)
  (@her.body.position - from) * 60.0
}

// The station turns once a minute, and its tank is already drifting and tumbling.
fn tumbling_scene_from(hold: Hold) -> Scene {
  var tumbling = tank_at(Vector(0.0, 25.0), velocity: Vector(0.5, 1.0))
  tumbling.body.spin = 0.2
  place = world_with([tumbling], ticks_per_turn: 3600)
  Scene { her: Astronaut(place, hold), world: place }
}

test "while she rides, her momentum is that of the way she really moves" {
  var scene = tumbling_scene_from(each(Hold.rung(5), Hold.handle(0, 1), Hold.handle(0, 4)))
  measured = scene.measure_velocity()
  expect measured.length() > 0.5 and scene.her.body.velocity().distance_to(measured) < 0.005
}

test "a kick from a tumbling tank adds her aim, as seen on board, to the speed of her ride" {
  var scene = tumbling_scene_from(:handle(0, each(0..12)))
  scene.run(600)
  expect scene.order(:kick(Vector(0.0, 4.0))) is none
  var unkicked = copy scene.world
  while scene.her.grip is not none and scene.world.tick < 1200 {
    scene.run(1)
    unkicked.advance()
  }

  (ride, kicked) = (unkicked.tanks[0].body, scene.world.tanks[0].body)
  feet = scene.her.body.position
  aim = Vector(0.0, 4.0).turned(-tau * F64(scene.world.tick) / 3600.0)
  expect (kicked.velocity() - ride.velocity()).distance_to(aim / -3.0) < 0.001

  // The tank takes up the turning of her push about its center, the other way round.
  turning = (feet - ride.position).cross(aim * 130.0)
  expect ((kicked.spin - ride.spin) * ride.inertia + turning).abs() < 0.01

  // From then on she flies straight, at a steady speed.
  for _ in 0..120 {
    measured = scene.measure_velocity()
    expect measured.distance_to(ride.velocity_at(feet) + aim) < 0.001
  }
}

test "she flies through a tether without catching it" {
  var scene = scene_from(:knot(0, 2))
  knot = copy scene.her.body.position
  scene.her.grip = none
  scene.her.body.position = knot + Vector(-6.0, 0.0)
  scene.her.body.set_velocity(Vector(3.0, 0.0))
  scene.run(240)
  expect scene.her.grip is none
  expect scene.her.body.position.distance_to(knot + Vector(6.0, 0.0)) < 1e-9
}

test "she can only kick a tank, and can do nothing while she's adrift" {
  var climbing = scene_from(each(Hold.rung(0), Hold.knot(0, 2)))
  expect climbing.order(:kick(Vector(3.0, 0.0))) == :not_on_tank

  var flying = scene_from(:handle(0, 1))
  expect flying.order(:kick(Vector(0.0, -3.0))) is none
  flying.run(1)
  expect flying.order(each(Order.crawl(:rung(0)), Order.kick(Vector(3.0, 0.0)))) == :adrift
}

test "an order to crawl calls off a kick that she's still lining up" {
  var scene = scene_from(:handle(0, 1))
  expect scene.order(:kick(Vector(0.0, 3.0))) is none
  scene.run(10)
  expect scene.order(:crawl(:handle(0, 7))) is none
  scene.run(400)
  expect scene.her.rests_on(:handle(0, 7))
}

expect within_her_strength(Vector(50.0, 0.0)) == Vector(6.0, 0.0)
expect within_her_strength(Vector {}) == Vector(1.5, 0.0)
