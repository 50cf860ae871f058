// Finds room on the chart for a name. Sizes are in meters.
import ../rules/vector { Vector }

// How far below its site a name goes, if nothing's in the way.
pub const name_drop = 3.6

// A rectangle of the picture.
pub data Patch { center: Vector, size: Vector }

pub fn Patch.square(center: Vector, side: F64) -> Patch {
  Patch { center, size: Vector(side, side) }
}

fn Patch.overlaps(self, other: Patch) -> Bool {
  (apart, reach) = (other.center - @center, (@size + other.size) / 2.0)
  apart.x.abs() < reach.x and apart.y.abs() < reach.y
}

pub fn room_beside(site: Vector, size: Vector, taken: [Patch]) -> Patch {
  // A name hides nothing that's taken, and is hidden by none of it.
  claim identical(result.size, size)
  claim every other in taken { not result.overlaps(other) }

  Patch { center: site + Vector(0.0, name_drop), size }
}
