// Small worlds for the rules' tests, and ways to play and judge them.
import ./forecast { Burst, Forecast }
import ./station { Station }
import ./tank { Tank }
import ./vector { Vector }
import ./walk { Mission, Repair, Walk }
import ./world { World }

// One beam from (0, 0) to (10, 0), on a station that hardly turns unless it's asked to.
pub fn world_with(tanks: List<Tank>, ticks_per_turn: Int = 1_000_000_000) -> World {
  beam: List<Vector> = [Vector(0.0, 0.0), Vector(10.0, 0.0)]
  World { station: Frozen.of(Station([beam], ticks_per_turn)), tanks }
}

// A tank of three bladders that's tied to the end of that beam.
pub fn tank_at(position: Vector, velocity: Vector = Vector {}, tether_length: F64 = 99.0) -> Tank {
  var tank = Tank(3, 5, tether_length)
  tank.body.position = position
  tank.body.set_velocity(velocity)
  tank
}

// The airlock is at (0, 0), and there's a repair of one second at (4, 0). One tank hangs below the
// beam, and the other is sunward of it at height `shelter_y`, so 0 shades the whole beam. The
// bursts are on ticks 100 to 129 and 600 to 1199.
pub fn practice(shelter_y: F64 = 20.0) -> Mission {
  hanging = tank_at(Vector(10.0, 10.5), tether_length: 8.0)
  Mission {
    start: world_with([hanging, tank_at(Vector(-12.0, shelter_y))]),
    forecast: Forecast {
      bursts: [
        Burst { start: 100, end: 130, class: :medium },
        Burst { start: 600, end: 1200, class: :extreme },
      ],
    },
    airlock: 0,
    repairs: [Repair { name: "Valve", rung: 2, ticks: 60 }],
    par: 300,
  }
}

// The walk on that tick, with no more orders. If it ends sooner it stops there, as in the game,
// unless it's asked to play on as a look ahead does.
pub fn played_to(take walk: Walk, tick: Int, past_its_end: Bool = false) -> Walk {
  while walk.tick() < tick and (past_its_end or walk.ending() is none) { walk.advance() }
  walk
}

// A plain model of shade: by how many meters the line from a position to the sun misses all the
// water, which is negative in shade. It lays the bladders out for itself, so it mustn't call
// `Tank`.
pub fn clearance(tanks: [Tank], position: Vector) -> F64 {
  var least = 1e9
  for tank in tanks {
    offsets: List<F64> = match tank.bladders {
      2 => [-1.2, 1.2]
      3 => [-2.4, 0.0, 2.4]
      else => [-3.6, -1.2, 1.2, 3.6]
    }

    for offset in offsets {
      across = max(0.0, tank.body.position.x + offset * tank.body.angle.cos() - position.x)
      down = tank.body.position.y + offset * tank.body.angle.sin() - position.y
      least = min(least, (across * across + down * down).sqrt() - 1.9)
    }
  }

  least
}
