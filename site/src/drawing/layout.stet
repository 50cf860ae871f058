// Finds room in the picture for a name. Sizes are in meters.
import math { tau }
import ../rules/vector { Vector }

// How far below its site a name goes, if nothing's in the way.
const name_drop = 3.6

// A rectangle of the picture.
pub data Patch { center: Vector, size: Vector }

pub fn Patch.square(center: Vector, side: F64) -> Patch {
  Patch { center, size: Vector(side, side) }
}

pub fn Patch.overlaps(self, other: Patch) -> Bool {
  (apart, reach) = (other.center - @center, (@size + other.size) / 2.0)
  apart.x.abs() < reach.x and apart.y.abs() < reach.y
}

// Where a name goes, and whether a line joins it to its site.
pub data Label { room: Patch, is_joined: Bool = false }

// Looks all round the site, starting from below it, and then further and further out.
pub fn room_beside(site: Vector, size: Vector, taken: [Patch], other_sites: [Vector]) -> Label {
  require size.y > 0.0  // The search widens by a share of this.

  // A name hides nothing that's taken, and is hidden by none of it.
  claim identical(result.room.size, size)
  claim every other in taken { not result.room.overlaps(other) }

  // It can't be taken for another site's name.
  claim result.is_joined or every other in other_sites {
    result.room.center.distance_to(site) < result.room.center.distance_to(other)
  }

  var reach = name_drop
  loop {
    for step in 0..16 {
      way = Vector(0.0, 1.0).turned(F64(step) * tau / 16.0)

      // A name is wider than it's tall, so its middle has to be further off at the sides.
      offset = Vector(way.x * (reach + (size.x - size.y) / 2.0), way.y * reach)
      room = Patch { center: site + offset, size }
      if taken.all(other => not room.overlaps(other)) { return Label { room } }
    }

    reach += size.y / 4.0
  }
}
