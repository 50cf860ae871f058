test "handles go all the way round the cage, each near the next" {
  tank = Tank(each(2, 3, 4), 0, 5.0)
  for number in 0..tank.handle_count() {
    here = tank.handle(number).position
    to_water = tank.bladder_centers().map(center => center.distance_to(here))
    expect to_water.all(distance => distance > 2.499) and to_water.any(distance => distance < 2.501)
    for other in tank.handles_beside(number) {
      expect 1.9 < here.distance_to(tank.handle(other).position) < 2.401
    }
  }
}

test "the water turns with the tank" {
  var tank = Tank(2, 0, 5.0)
  tank.body.position = Vector(10.0, 0.0)
  tank.body.angle = pi / 2.0
  expect tank.water() == [
    Disc { center: Point { x: 10_000, y: -1200 }, radius: 1900 },
    Disc { center: Point { x: 10_000, y: 1200 }, radius: 1900 },
  ]
}
