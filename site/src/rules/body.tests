const light = Body { mass: 100.0, inertia: 20.0, position: Vector(2.0, 0.0) }
const heavy = Body { mass: 400.0, inertia: 1000.0 }

test "a body four times as heavy recoils a quarter as fast" {
  var (first, second) = (light, heavy)
  push_apart(edit first, edit second, Push.of(Vector(400.0, 0.0)), light.position)
  expect first.velocity() == Vector(4.0, 0.0)
  expect second.velocity() == Vector(-1.0, 0.0)
  expect second.spin == 0.0

  for _ in 0..ticks.per_second { second.drift() }
  expect second.position.distance_to(Vector(-1.0, 0.0)) < 1e-9
}

test "a sideways push spins the body that it's off center on" {
  var (first, second) = (light, heavy)
  push_apart(edit first, edit second, Push.of(Vector(0.0, 250.0)), light.position)
  expect first.spin == 0.0
  expect second.spin == -0.5
  expect second.velocity_at(light.position) == Vector(0.0, -1.625)
}
