// Finds room in the picture for a name. Sizes are in meters.
import math { tau }
import ../rules/vector { Vector }

// How far below its site a name goes, if nothing's in the way.
const name_drop = 3.6

// A name that's this far from its site needs a line, wherever the other sites are.
const stray_gap = 9.0

// A name that's any nearer than this leaves too little of its line to see.
const shortest_line = 6.0

// How far to look for a spot that's nearest to a site, before settling for one that isn't.
const longest_reach = 30.0

// What finding room has to know of a canvas. A pen measures these, and a test guesses them.
pub trait Ruler {
  canvas_size(self) -> Vector

  // The room that words take, with their outline.
  size_of(self, words: Str) -> Vector
}

// A rectangle of the picture.
pub data Patch { center: Vector, size: Vector }

pub fn Patch.square(center: Vector, side: F64) -> Patch {
  Patch { center, size: Vector(side, side) }
}

pub fn Patch.between(top_left: Vector, bottom_right: Vector) -> Patch {
  Patch { center: (top_left + bottom_right) / 2.0, size: bottom_right - top_left }
}

pub fn Patch.overlaps(self, other: Patch) -> Bool {
  (apart, reach) = (other.center - @center, (@size + other.size) / 2.0)
  apart.x.abs() < reach.x and apart.y.abs() < reach.y
}

fn Patch.is_clear_of(self, taken: [Patch]) -> Bool { taken.all(other => not @overlaps(other)) }

fn Patch.gap_to(self, point: Vector) -> F64 {
  (apart, half) = (point - @center, @size / 2.0)
  Vector(max(0.0, apart.x.abs() - half.x), max(0.0, apart.y.abs() - half.y)).length()
}

// Where a line from its middle to a point outside it crosses its edge.
pub fn Patch.edge_toward(self, point: Vector) -> Vector {
  (apart, half) = (point - @center, @size / 2.0)
  @center + apart / max(apart.x.abs() / half.x, apart.y.abs() / half.y)
}

// A long name's end can be beside one site while its middle is nearer to another, and the eye goes
// by the end. So that has to be plainly nearer too.
fn Patch.belongs_to(self, place: Vector, other_places: [Vector]) -> Bool {
  other_places.all(other => {
    @center.distance_to(place) < @center.distance_to(other)
      and 1.5 * @gap_to(place) < @gap_to(other)
  })
}

// Where a name goes, and whether a line joins it to its site.
pub data Label { room: Patch, is_joined: Bool }

// Where a site's name goes. The other sites are at `other_places`.
pub fn room_beside(place: Vector, size: Vector, taken: [Patch], other_places: [Vector]) -> Label {
  require size.y > 0.0  // Both searches widen by a share of this.

  // A name hides nothing that's taken, and is hidden by none of it.
  claim identical(result.room.size, size)
  claim every other in taken { not result.room.overlaps(other) }

  // It can't be taken for another site's name.
  claim result.is_joined or every other in other_places {
    result.room.center.distance_to(place) < result.room.center.distance_to(other)
  }

  room = own_room(place, size, taken, other_places)
    else return Label { room: room_for_a_line(place, size, taken, other_places), is_joined: true }

  Label { room, is_joined: room.gap_to(place) >= stray_gap }
}

// The first clear spot that's plainly nearer to this place than to the others.
fn own_room(place: Vector, size: Vector, taken: [Patch], other_places: [Vector]) -> Patch? {
  var reach = name_drop
  while reach <= longest_reach {
    for room in spots_round(place, size, reach) {
      if room.belongs_to(place, other_places) and room.is_clear_of(taken) { return room }
    }

    reach += size.y / 4.0
  }

  none
}

// The first clear spot that's far enough off for a line to show. Of those at the same reach, one
// that's nearest to this place comes first.
fn room_for_a_line(place: Vector, size: Vector, taken: [Patch], other_places: [Vector]) -> Patch {
  var reach = name_drop
  loop {
    clear = spots_round(place, size, reach)
      .filter(room => room.gap_to(place) >= shortest_line and room.is_clear_of(taken))
    if clear.min_by(room => not room.belongs_to(place, other_places)) is some(room) { return room }
    reach += size.y / 4.0
  }
}

// All round a place, starting from below it.
fn spots_round(place: Vector, size: Vector, reach: F64) -> List<Patch> {
  List.filled_by(16, step => {
    way = Vector(0.0, 1.0).turned(F64(step) * tau / 16.0)

    // A name is wider than it's tall, so its middle has to be further off at the sides.
    offset = Vector(way.x * (reach + (size.x - size.y) / 2.0), way.y * reach)
    Patch { center: place + offset, size }
  })
}
