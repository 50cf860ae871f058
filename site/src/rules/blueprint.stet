// The words in which missions are laid out. Places are given as a distance from the hub and a
// bearing, in degrees clockwise from where the sun starts, which is on the left.
import math { pi }
import ./forecast { Burst, Class, Forecast }
import ./station { Station }
import ./tank { BladderCount, Tank }
import ./ticks
import ./vector { Vector }
import ./walk { Mission, Repair }
import ./world { World }

pub fn at(distance: F64, bearing: F64) -> Vector {
  Vector.polar(distance, pi + bearing * pi / 180.0)
}

// The corners of a truss that curves round the hub, and spirals outward by `rise`.
pub fn arc(distance: F64, from: F64, to: F64, rise: F64 = 0.0) -> List<Vector> {
  beams = ((to - from) / 20.0).ceil().to_int_clamped(1, 18)
  List.filled_by(beams + 1, corner => {
    share = F64(corner) / F64(beams)
    at(distance + rise * share, from + (to - from) * share)
  })
}

pub fn burst(second: Size, lasting: Size, class: Class) -> Burst {
  Burst { start: second * ticks.per_second, end: (second + lasting) * ticks.per_second, class }
}

pub data Mooring { anchor: Vector, place: Vector, bladders: BladderCount = 3, tether: F64 = 7.0 }
pub data Job { name: Text, place: Vector, seconds: Int }

pub data Blueprint {
  trusses: List<List<Vector>>,
  airlock: Vector = Vector {},
  tanks: List<Mooring>,
  jobs: List<Job>,
  bursts: List<Burst>,
  turn_seconds: Int,
  par_seconds: Int,
}

pub fn Blueprint.mission(self) -> Mission {
  built = Station(@trusses, @turn_seconds * ticks.per_second)
  Mission {
    forecast: Forecast { bursts: @bursts },
    airlock: built.rung_nearest(@airlock),
    repairs: @jobs.map(job => job.repair(built)),
    par: @par_seconds * ticks.per_second,
    start: World { tanks: @tanks.map(mooring => mooring.tank(built)), station: Frozen.of(built) },
  }
}

fn Job.repair(self, built: Station) -> Repair {
  Repair { name: @name, rung: built.rung_nearest(@place), ticks: @seconds * ticks.per_second }
}

// A tank starts out keeping pace with the station, with its tethered side toward its anchor.
fn Mooring.tank(self, built: Station) -> Tank {
  var moored = Tank(@bladders, built.rung_nearest(@anchor), @tether)
  moored.body.position = @place
  moored.body.angle = (@anchor - @place).angle() + pi / 2.0
  moored.body.set_velocity(built.velocity_at(@place))
  moored
}
