// The places that she has to get to: the repairs, and then the airlock.
import math { pi, tau }
import ../rules/vector { Vector }
import ../rules/walk { Walk }
import ./pen { Pen, safe, work }

pub fn draw(pen: Pen, walk: Walk) {
  rungs = walk.world.station.rungs
  draw_airlock(pen, rungs[walk.mission.airlock], walk.is_repaired())
  for index, repair in walk.mission.repairs {
    place = rungs[repair.rung]
    draw_repair(pen, place, repair.name, 1.0 - F64(walk.work_left[index]) / F64(repair.ticks))
    if walk.repair_in_hand() == index { draw_sparks(pen, place, walk.tick()) }
  }
}

fn draw_airlock(pen: Pen, place: Vector, is_open: Bool) {
  color = if is_open { work } else { "#8fa3d4" }
  if is_open { pen.glow(place, 7.0, "255 201 77", 0.6) }
  for radius in [1.6, 2.3] {
    hatch =
      List.filled_by(9, corner => place + Vector.polar(radius, (F64(corner) + 0.5) * tau / 8.0))
    pen.line(hatch, color, radius / 10.0)
  }

  pen.label("Airlock", place + Vector(0.0, 3.7), color)
}

fn draw_repair(pen: Pen, place: Vector, name: Str, progress: F64) {
  is_done = progress >= 1.0
  if not is_done { pen.glow(place, 6.0, "255 201 77", 0.5) }
  pen.ring(place, 2.1, work, 0.25)
  if progress > 0.0 {
    pen.ring(place, 2.1, safe, 0.4, from: -pi / 2.0, to: progress * tau - pi / 2.0)
  }

  pen.label(name, place + Vector(0.0, 3.6), if is_done { safe } else { work })
}

fn draw_sparks(pen: Pen, place: Vector, tick: Int) {
  for spark in 0..9 {
    // Each spark flies for 27 ticks, and then sets off again in another direction.
    clock = tick + 3 * spark
    age = F64(clock % 27) / 27.0
    direction = Vector.polar(1.0, F64(clock / 27 * 9 + spark) * 2.4)
    from = place + direction * (1.0 + 3.0 * age)
    pen.line([from, from + direction * 0.6], "rgb(190 230 255 / {1.0 - age})", 0.14)
  }
}
