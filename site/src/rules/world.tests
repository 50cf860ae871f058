import ./tank { BladderCount }
import ./fixtures { clearance, tank_at, world_with }

fn run(edit world: World, seconds: Int) {
  for _ in 0..seconds * ticks.per_second { world.advance() }
}

test "a tank on a slack tether drifts in a straight line" {
  var world = world_with([tank_at(Vector(10.0, 8.0), velocity: Vector(0.5, 1.0))])
  run(edit world, 4)
  expect world.tanks[0].body.position.distance_to(Vector(12.0, 12.0)) < 1e-9
}

test "the turning station tows a tank round and tumbles it, within its tether's reach" {
  var world = world_with([tank_at(Vector(10.0, 8.0), tether_length: 6.0)], ticks_per_turn: 3600)
  for _ in 0..30 {
    run(edit world, 1)
    expect world.tanks[0].handle(1).position.distance_to(world.rung_position(5)) < 6.6
  }

  expect world.tanks[0].body.position.x < 0.0
  expect world.tanks[0].body.angle.abs() > 0.5
}

test "a tank bounces off a beam" {
  var world = world_with([tank_at(Vector(5.0, 6.0), velocity: Vector(0.0, -2.0))])
  run(edit world, 4)
  expect world.tanks[0].body.position.y > 3.2 and world.tanks[0].body.velocity().y > 0.0
}

test "tanks that collide keep their total momentum" {
  moving = tank_at(Vector(0.0, 20.0), velocity: Vector(0.0, 1.0))
  var world = world_with([moving, tank_at(Vector(3.0, 27.0))])
  run(edit world, 6)
  (first, second) = (world.tanks[0].body.momentum, world.tanks[1].body.momentum)
  expect (first.x + second.x, first.y + second.y) == (0, 390_000)
  expect second.y > first.y
}

test "a tank gives shade and a truss doesn't" {
  world = world_with([tank_at(Vector(10.0, 8.0))])
  expect world.is_shaded(Vector(30.0, 9.8))
  expect not world.is_shaded(each(Vector(30.0, 10.0), Vector(0.0, 8.0), Vector(30.0, 0.0)))
}

data Placing { bladders: BladderCount, x: i8, y: i8, angle: i8 }
type Layout = List<Placing> where it.size <= 8

fn Placing.tank(self) -> Tank {
  var placed = Tank(@bladders, 0, 99.0)
  placed.body.position = Vector(F64(@x), F64(@y)) / 5.0
  placed.body.angle = F64(@angle) / 10.0
  placed
}

test "however the tanks lie, their shade is the plain model's to within 2 mm" (layout: Layout) {
  world = world_with(layout.map(placing => placing.tank()))
  for tank in world.tanks {
    // These points spiral out from the tank, to 7 m.
    for step in 0..70 {
      position = tank.body.position + Vector.polar(F64(step) / 10.0, F64(step) * 2.4)
      margin = clearance(world.tanks, position)
      if margin.abs() > 0.002 { expect world.is_shaded(position) == (margin < 0.0) }
    }
  }
}
