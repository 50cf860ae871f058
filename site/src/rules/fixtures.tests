// Small worlds for the rules' tests.
import ./station { Station }
import ./tank { Tank }
import ./vector { Vector }
import ./world { World }

// One beam from (0, 0) to (10, 0), on a station that hardly turns unless it's asked to.
pub fn world_with(tanks: List<Tank>, ticks_per_turn: Int = 1_000_000_000) -> World {
  beam: List<Vector> = [Vector(0.0, 0.0), Vector(10.0, 0.0)]
  World { station: Frozen.of(Station([beam], ticks_per_turn)), tanks }
}

// A tank of three bladders that's tied to the end of that beam.
pub fn tank_at(position: Vector, velocity: Vector = Vector {}, tether_length: F64 = 99.0) -> Tank {
  var tank = Tank(3, 5, tether_length)
  tank.body.position = position
  tank.body.set_velocity(velocity)
  tank
}
