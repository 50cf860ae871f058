fn elbow_and_island() -> Station {
  elbow: List<Vector> = [Vector(0.0, 0.0), Vector(4.0, 0.0), Vector(4.0, 2.0)]
  island: List<Vector> = [Vector(8.0, 0.0), Vector(10.0, 0.0)]
  Station([elbow, island], 240)
}

test "beams that meet share a rung" {
  places = elbow_and_island().rungs.map(rung => (rung.x, rung.y))
  expect places == [(0.0, 0.0), (2.0, 0.0), (4.0, 0.0), (4.0, 2.0), (8.0, 0.0), (10.0, 0.0)]
}

test "she can reach the next rung, but not across a gap" {
  station = elbow_and_island()
  expect station.rungs_beside(2) == [1, 3]
  expect station.rungs_beside(station.rung_nearest(Vector(7.0, 1.0))) == [5]
}

test "a beam's nearest point stays between its ends" {
  beam = Beam { from: Vector(0.0, 0.0), to: Vector(4.0, 0.0) }
  expect beam.nearest_to(Vector(1.0, 5.0)) == Vector(1.0, 0.0)
  expect beam.nearest_to(Vector(9.0, 5.0)) == Vector(4.0, 0.0)
}

expect (elbow_and_island().angle_at(60) + tau / 4.0).abs() < 1e-12
