// The places that she has to get to: the repairs, and then the airlock.
import math { pi, tau }
import ../rules/vector { Vector }
import ../rules/walk { Walk }
import ./dial
import ./layout { Label, Patch }
import ./pen { Pen, safe, work }

pub type Name { words: Text, site: Vector, color: Text }

pub fn draw(pen: Pen, walk: Walk) {
  rungs = walk.world.station.rungs
  draw_airlock(pen, rungs[walk.mission.airlock], walk.is_repaired())
  for index, repair in walk.mission.repairs {
    place = rungs[repair.rung]
    draw_repair(pen, place, 1.0 - F64(walk.work_left[index]) / F64(repair.ticks))
    if walk.repair_in_hand() == index { draw_sparks(pen, place, walk.tick()) }
  }
}

pub fn names_clear_of(pen: Pen, walk: Walk, take taken: List<Patch>) -> List<(Name, Label)> {
  laid_out(walk, taken, pen.sight, words => pen.label_size(words))
}

pub fn draw_names(pen: Pen, named: [(Name, Label)]) {
  for (name, label) in named { pen.label(name.words, label.room.center, name.color) }
}

// Each goes from a name that needs one to the rim of its site, over a dark outline.
pub fn draw_lines(pen: Pen, named: [(Name, Label)]) {
  for (name, label) in named {
    if not label.is_joined { continue }
    end = label.room.edge_toward(name.site)
    ends = [name.site + (end - name.site).unit() * 2.1, end]
    pen.line(ends, "rgb(4 6 14 / 0.4)", 2.5 * pen.pixel)
    pen.line(ends, name.color, 1.2 * pen.pixel)
  }
}

// Each name stays in sight, and moves aside for whatever is taken, for the arcs, for the sites and
// for the other names.
fn laid_out(
  walk: Walk,
  take taken: List<Patch>,
  sight: Vector,
  size_of: fn(Str) -> Vector,
) -> List<(Name, Label)> {
  all_names = names(walk)
  taken += all_names.map(name => Patch.square(name.site, 4.6))
  taken += dial.taken_by(walk, size_of) + out_of(sight)
  all_names.map(name => {
    other_sites = all_names.filter(other => other != name).map(other => other.site)
    label = layout.room_beside(name.site, size_of(name.words), taken, other_sites)
    taken.push(label.room)
    (name, label)
  })
}

// All round the canvas.
fn out_of(sight: Vector) -> List<Patch> {
  [(1.5, 0.0), (-1.5, 0.0), (0.0, 1.5), (0.0, -1.5)].map(((across, down)) => {
    Patch { center: Vector(across * sight.x, down * sight.y), size: sight * 2.0 }
  })
}

fn names(walk: Walk) -> List<Name> {
  rungs = walk.world.station.rungs
  airlock = rungs[walk.mission.airlock]
  var found: List<Name> = [
    Name { words: "Airlock", site: airlock, color: airlock_color(walk.is_repaired()) },
  ]
  for index, repair in walk.mission.repairs {
    color = if walk.work_left[index] == 0 { safe } else { work }
    found.push(Name { words: repair.name, site: rungs[repair.rung], color })
  }

  found
}

fn airlock_color(is_open: Bool) -> Str {
  if is_open { work } else { "#8fa3d4" }
}

fn draw_airlock(pen: Pen, place: Vector, is_open: Bool) {
  if is_open { pen.glow(place, 7.0, "255 201 77", 0.6) }
  for radius in [1.6, 2.3] {
    hatch =
      List.filled_by(9, corner => place + Vector.polar(radius, (F64(corner) + 0.5) * tau / 8.0))
    pen.line(hatch, airlock_color(is_open), radius / 10.0)
  }
}

fn draw_repair(pen: Pen, place: Vector, progress: F64) {
  if progress < 1.0 { pen.glow(place, 6.0, "255 201 77", 0.5) }
  pen.ring(place, 2.1, work, 0.25)
  if progress > 0.0 {
    pen.ring(place, 2.1, safe, 0.4, from: -pi / 2.0, to: progress * tau - pi / 2.0)
  }
}

fn draw_sparks(pen: Pen, place: Vector, tick: Int) {
  for spark in 0..9 {
    // Each spark flies for 27 ticks, and then sets off again in another direction.
    clock = tick + 3 * spark
    age = F64(clock % 27) / 27.0
    direction = Vector.polar(1.0, F64(clock / 27 * 9 + spark) * 2.4)
    from = place + direction * (1.0 + 3.0 * age)
    pen.line([from, from + direction * 0.6], "rgb(190 230 255 / {1.0 - age})", 0.14)
  }
}
