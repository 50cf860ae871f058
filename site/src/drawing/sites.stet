// The airlock and the repairs, and their names.
import math { pi, tau }
import ../rules/vector { Vector }
import ../rules/walk { Site, Status, Walk }
import ./dial
import ./layout { Label, Patch }
import ./pen { Pen, safe, work }

table color_of(status: Status) -> Str {
  :shut  => "#8fa3d4"
  :due   => work
  :fixed => safe
}

pub fn draw(pen: Pen, walk: Walk) {
  for site in walk.sites() {
    index = site.repair else {
      draw_airlock(pen, site)
      continue
    }

    work_needed = walk.mission.repairs[index].ticks
    draw_repair(pen, site.place, 1.0 - F64(walk.work_left[index]) / F64(work_needed))
    if walk.repair_in_hand() == index { draw_sparks(pen, site.place, walk.tick()) }
  }
}

pub fn names_clear_of(pen: Pen, walk: Walk, take taken: List<Patch>) -> List<(Site, Label)> {
  laid_out(walk, taken, pen.sight, words => pen.label_size(words))
}

pub fn draw_names(pen: Pen, named: [(Site, Label)]) {
  for (site, label) in named {
    pen.label(site.name, label.room.center, color_of(site.status))
  }
}

// Each goes from a name that needs one to the rim of its site, over a dark outline.
pub fn draw_lines(pen: Pen, named: [(Site, Label)]) {
  for (site, label) in named {
    if not label.is_joined { continue }
    end = label.room.edge_toward(site.place)
    ends = [site.place + (end - site.place).unit() * 2.1, end]
    pen.line(ends, "rgb(4 6 14 / 0.4)", 2.5 * pen.pixel)
    pen.line(ends, color_of(site.status), 1.2 * pen.pixel)
  }
}

// Each name stays in sight, and moves aside for whatever is taken, for the arcs, for the sites and
// for the other names.
fn laid_out(
  walk: Walk,
  take taken: List<Patch>,
  sight: Vector,
  size_of: fn(Str) -> Vector,
) -> List<(Site, Label)> {
  sites = walk.sites()
  taken += sites.map(site => Patch.square(site.place, 4.6))
  taken += dial.taken_by(walk, size_of) + out_of(sight)
  sites.map(site => {
    other_sites = sites.filter(other => other != site).map(other => other.place)
    label = layout.room_beside(site.place, size_of(site.name), taken, other_sites)
    taken.push(label.room)
    (site, label)
  })
}

// All round the canvas.
fn out_of(sight: Vector) -> List<Patch> {
  [(1.5, 0.0), (-1.5, 0.0), (0.0, 1.5), (0.0, -1.5)].map(((across, down)) => {
    Patch { center: Vector(across * sight.x, down * sight.y), size: sight * 2.0 }
  })
}

fn draw_airlock(pen: Pen, airlock: Site) {
  place = airlock.place
  if airlock.status == :due { pen.glow(place, 7.0, "255 201 77", 0.6) }
  for radius in [1.6, 2.3] {
    hatch =
      List.filled_by(9, corner => place + Vector.polar(radius, (F64(corner) + 0.5) * tau / 8.0))
    pen.line(hatch, color_of(airlock.status), radius / 10.0)
  }
}

fn draw_repair(pen: Pen, place: Vector, progress: F64) {
  if progress < 1.0 { pen.glow(place, 6.0, "255 201 77", 0.5) }
  pen.ring(place, 2.1, work, 0.25)
  if progress > 0.0 {
    pen.ring(place, 2.1, safe, 0.4, from: -pi / 2.0, to: progress * tau - pi / 2.0)
  }
}

fn draw_sparks(pen: Pen, place: Vector, tick: Int) {
  for spark in 0..9 {
    // Each spark flies for 27 ticks, and then sets off again in another direction.
    clock = tick + 3 * spark
    age = F64(clock % 27) / 27.0
    direction = Vector.polar(1.0, F64(clock / 27 * 9 + spark) * 2.4)
    from = place + direction * (1.0 + 3.0 * age)
    pen.line([from, from + direction * 0.6], "rgb(190 230 255 / {1.0 - age})", 0.14)
  }
}
