// The airlock and the repairs.
import math { pi, tau }
import ../rules/vector { Vector }
import ../rules/walk { Site, Status, Walk }
import ./layout { Patch }
import ./pen { Pen, safe, work }

pub const ring_radius = 2.1
const hatch_radius = 2.3

// A repair's ring is a little smaller than the airlock's hatch.
pub fn room_of(site: Site) -> Patch { Patch.square(site.place, 2.0 * hatch_radius) }

pub table color_of(status: Status) -> Str {
  :shut  => "#8fa3d4"
  :due   => work
  :fixed => safe
}

pub fn draw(pen: Pen, walk: Walk) {
  for site in walk.sites() {
    index = site.repair else {
      draw_airlock(pen, site)
      continue
    }

    work_needed = walk.mission.repairs[index].ticks
    draw_repair(pen, site.place, 1.0 - F64(walk.work_left[index]) / F64(work_needed))
    if walk.repair_in_hand() == index { draw_sparks(pen, site.place, walk.tick()) }
  }
}

fn draw_airlock(pen: Pen, airlock: Site) {
  place = airlock.place
  if airlock.status == :due { pen.glow(place, 7.0, "255 201 77", 0.6) }
  for radius in [1.6, hatch_radius] {
    hatch =
      List.filled_by(9, corner => place + Vector.polar(radius, (F64(corner) + 0.5) * tau / 8.0))
    pen.line(hatch, color_of(airlock.status), radius / 10.0)
  }
}

fn draw_repair(pen: Pen, place: Vector, progress: F64) {
  if progress < 1.0 { pen.glow(place, 6.0, "255 201 77", 0.5) }
  pen.ring(place, ring_radius, work, 0.25)
  if progress > 0.0 {
    pen.ring(place, ring_radius, safe, 0.4, from: -pi / 2.0, to: progress * tau - pi / 2.0)
  }
}

fn draw_sparks(pen: Pen, place: Vector, tick: Int) {
  for spark in 0..9 {
    // Each spark flies for 27 ticks, and then sets off again in another direction.
    clock = tick + 3 * spark
    age = F64(clock % 27) / 27.0
    direction = Vector.polar(1.0, F64(clock / 27 * 9 + spark) * 2.4)
    from = place + direction * (1.0 + 3.0 * age)
    pen.line([from, from + direction * 0.6], "rgb(190 230 255 / {1.0 - age})", 0.14)
  }
}
