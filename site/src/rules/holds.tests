import ./station { Station }
import ./fixtures { tank_at, world_with }

fn moored() -> World {
  world_with([tank_at(Vector(10.0, 10.5), tether_length: 8.0)])
}

test "a route runs along the truss, out the tether and round the tank" {
  route: List<Hold> = [
    :rung(5), :knot(0, 1), :knot(0, 2), :knot(0, 3), :handle(0, 1), :handle(0, 0), :handle(0, 11),
  ]
  expect Hold.rung(4).route_to(moored(), :handle(0, 11)) == route
  expect Hold.rung(4).route_to(moored(), :rung(4)) == List<Hold>()
}

test "no route crosses a gap" {
  near: List<Vector> = [Vector(0.0, 0.0), Vector(2.0, 0.0)]
  far: List<Vector> = [Vector(6.0, 0.0), Vector(8.0, 0.0)]
  split = World { station: Frozen.of(Station([near, far], 600)), tanks: [] }
  expect Hold.rung(0).route_to(split, :rung(3)) is none
}

test "she can always go back the way she came" {
  place = moored()
  for hold in all(place) {
    expect hold.neighbors(place).all(other => other.neighbors(place).has(hold))
  }
}

test "a taut tether's knots are evenly spaced" {
  expect Hold.knot(0, 1).position(moored()).distance_to(Vector(10.0, 2.0)) < 1e-9
  expect Hold.knot(0, 3).position(moored()).distance_to(Vector(10.0, 6.0)) < 1e-9
}

test "a rung keeps its place on board as the station turns" {
  turned = World { ..world_with([], ticks_per_turn: 400), tick: 100 }
  expect Hold.rung(5).position(turned).distance_to(Vector(0.0, -10.0)) < 1e-9
  expect Hold.rung(5).place(turned).distance_to(Vector(10.0, 0.0)) < 1e-9
}

test "a direction picks the hold that lies that way" {
  expect Hold.rung(5).neighbor_toward(moored(), Vector(0.0, 1.0)) == Hold.knot(0, 1)
  expect Hold.rung(5).neighbor_toward(moored(), Vector(-1.0, 0.5)) == Hold.rung(4)
  expect Hold.rung(5).neighbor_toward(moored(), Vector(1.0, 0.0)) is none
}
