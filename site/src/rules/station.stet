// The station: open trusses, with rungs along them, that turn about the origin. Its positions are
// in its own frame, which matches the sun's on the first tick.
import math { tau }
import ./ticks
import ./vector { Vector }

pub const beam_half_width = 0.7
const rung_spacing = 2.0

// She can pass from one rung to another that's this near.
const arm_span = 2.6

pub data Beam { from: Vector, to: Vector }

pub fn Beam.nearest_to(self, point: Vector) -> Vector {
  along = @to - @from
  @from + along * ((point - @from).dot(along) / along.dot(along)).clamp(0.0, 1.0)
}

pub data Station { beams: List<Beam>, rungs: List<Vector>, ticks_per_turn: Int }

// Each truss is given by its corners, from one end to the other.
pub fn Station.new(trusses: [List<Vector>], ticks_per_turn: Int) -> Station {
  var station = Station { beams: [], rungs: [], ticks_per_turn }
  for corners in trusses {
    for i in 1..corners.size { station.add(Beam { from: corners[i - 1], to: corners[i] }) }
  }

  station
}

fn Station.add(edit self, beam: Beam) {
  @beams.push(beam)
  gaps = (beam.from.distance_to(beam.to) / rung_spacing).ceil().to_int_clamped(1, 1000)
  for i in 0..=gaps {
    rung = beam.from + (beam.to - beam.from) * (F64(i) / F64(gaps))

    // Beams that meet share a rung.
    if @rungs.all(other => other.distance_to(rung) > 0.5) { @rungs.push(rung) }
  }
}

pub fn Station.rung_nearest(self, point: Vector) -> Int {
  List.filled_by(@rungs.size, i => i).min_by(i => @rungs[i].distance_to(point))
    else panic("a station has no rungs")
}

pub fn Station.rungs_beside(self, rung: Int) -> List<Int> {
  List
    .filled_by(@rungs.size, i => i)
    .filter(i => i != rung and @rungs[i].distance_to(@rungs[rung]) <= arm_span)
}

// In radians a second. It turns counterclockwise, so from on board the sun goes round clockwise.
pub fn Station.spin(self) -> F64 { -tau * F64(ticks.per_second) / F64(@ticks_per_turn) }

pub fn Station.angle_at(self, tick: Int) -> F64 { @spin() * F64(tick) * ticks.seconds_each }

// How fast a point moves if it's carried round with the station.
pub fn Station.velocity_at(self, point: Vector) -> Vector { point.quarter_turned() * @spin() }
