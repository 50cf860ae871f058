// The ring round the station is a clock. The sun goes once round it while her air lasts, and each
// burst is marked where the sun will be when it comes.
import browser
import math { pi }
import ../rules/forecast { Burst }
import ../rules/vector { Vector }
import ../rules/walk { Walk, edge }
import ./layout { Patch }
import ./pen { Pen, danger, picked }

const hub = Vector {}

// A click that's this near to an arc means its burst. That takes in its letter and its number.
const arc_reach = 4.0

pub fn draw(pen: Pen, walk: Walk) {
  (now, end) = (sun_angle(walk, walk.tick()), sun_angle(walk, walk.mission.air()))
  pen.ring(hub, edge, "rgb(170 190 240 / 0.15)", 0.12)
  pen.ring(hub, edge, "rgb(170 190 240 / 0.5)", 0.2, from: now, to: end)
  for tick in 0..walk.mission.air() by 300 {
    angle = sun_angle(walk, tick)
    pen.line(
      [Vector.polar(edge, angle), Vector.polar(edge + 0.7, angle)],
      "rgb(170 190 240 / 0.4)",
      0.12,
    )
  }

  for burst in walk.mission.forecast.bursts {
    draw_arc(pen, walk, burst, color_of(walk, burst), F64(burst.class.dose_per_tick) / 160.0)
  }

  draw_sun(pen, Vector.polar(edge, now), walk.outlook() is :raging(_))
}

fn sun_angle(walk: Walk, tick: Int) -> F64 { pi - walk.world.station.angle_at(tick) }

pub fn middle_angle(walk: Walk, burst: Burst) -> F64 {
  (sun_angle(walk, burst.start) + sun_angle(walk, burst.end)) / 2.0
}

// The burst that someone means by pointing at a place on board.
pub fn burst_near(walk: Walk, place: Vector) -> Burst? {
  nearest = try walk.mission.forecast.bursts.min_by(burst => distance_to_arc(walk, burst, place))
  if distance_to_arc(walk, nearest, place) <= arc_reach { nearest } else { none }
}

fn distance_to_arc(walk: Walk, burst: Burst, place: Vector) -> F64 {
  (from, to) = (sun_angle(walk, burst.start), sun_angle(walk, burst.end))
  (middle, half) = ((from + to) / 2.0, (to - from) / 2.0)
  Vector.polar(edge, middle + place.turned(-middle).angle().clamp(-half, half)).distance_to(place)
}

// The room that the arcs take.
pub fn taken_by(walk: Walk) -> List<Patch> {
  var taken = List<Patch>()
  for burst in walk.mission.forecast.bursts {
    for tick in burst.start..=burst.end by 60 {
      taken.push(Patch.square(Vector.polar(edge + 1.5, sun_angle(walk, tick)), 5.0))
    }
  }

  taken
}

pub fn color_of(walk: Walk, burst: Burst) -> Str {
  if walk.tick() < burst.end { danger } else { "#8a7f99" }
}

pub fn draw_picked_arc(pen: Pen, walk: Walk, burst: Burst) {
  draw_arc(pen, walk, burst, picked, 2.2)
}

// Round ends would make the burst look longer than it is.
fn draw_arc(pen: Pen, walk: Walk, burst: Burst, color: Str, width: F64) {
  (from, to) = (sun_angle(walk, burst.start), sun_angle(walk, burst.end))
  pen.context.line_cap = :butt
  pen.ring(hub, edge, color, width, from: from, to: to)
  pen.context.line_cap = :round
}

fn draw_sun(pen: Pen, center: Vector, is_flaring: Bool) {
  pen.glow(center, if is_flaring { 26.0 } else { 12.0 }, "255 196 110", 0.9)
  pen.disc(center, if is_flaring { 2.3 } else { 1.7 }, "#fff6dc")
}
