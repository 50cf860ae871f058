// Finds room in the picture for a name. Sizes are in meters.
import math { tau }
import ../rules/vector { Vector }

// How far below its site a name goes, if nothing's in the way.
const name_drop = 3.6

// A name that's this far from its site needs a line, wherever the other sites are.
const stray_gap = 9.0

// A name that's any nearer than this leaves too little of its line to see.
const shortest_line = 6.0

// How far to look for a spot that's nearest to a site, before settling for one that isn't.
const longest_reach = 30.0

// A rectangle of the picture.
pub data Patch { center: Vector, size: Vector }

pub fn Patch.square(center: Vector, side: F64) -> Patch {
  Patch { center, size: Vector(side, side) }
}

pub fn Patch.overlaps(self, other: Patch) -> Bool {
  (apart, reach) = (other.center - @center, (@size + other.size) / 2.0)
  apart.x.abs() < reach.x and apart.y.abs() < reach.y
}

fn Patch.gap_to(self, point: Vector) -> F64 {
  (apart, half) = (point - @center, @size / 2.0)
  Vector(max(0.0, apart.x.abs() - half.x), max(0.0, apart.y.abs() - half.y)).length()
}

// Where a line from its middle to a point outside it crosses its edge.
pub fn Patch.edge_toward(self, point: Vector) -> Vector {
  (apart, half) = (point - @center, @size / 2.0)
  @center + apart / max(apart.x.abs() / half.x, apart.y.abs() / half.y)
}

// A long name's end can be beside one site while its middle is nearer to another, and the eye goes
// by the end. So that has to be plainly nearer too.
fn Patch.is_nearer(self, site: Vector, other: Vector) -> Bool {
  @center.distance_to(site) < @center.distance_to(other) and 1.5 * @gap_to(site) < @gap_to(other)
}

// Where a name goes, and whether a line joins it to its site.
pub data Label { room: Patch, is_joined: Bool }

// Looks all round the site, starting from below it, and then further and further out.
pub fn room_beside(site: Vector, size: Vector, taken: [Patch], other_sites: [Vector]) -> Label {
  require size.y > 0.0  // The search widens by a share of this.

  // A name hides nothing that's taken, and is hidden by none of it.
  claim identical(result.room.size, size)
  claim every other in taken { not result.room.overlaps(other) }

  // It can't be taken for another site's name.
  claim result.is_joined or every other in other_sites {
    result.room.center.distance_to(site) < result.room.center.distance_to(other)
  }

  var reach = name_drop

  // The first clear spot that will do with a line, if none will do without.
  var stand_in: Patch? = none
  loop {
    invariant if stand_in is some(kept) {
      every other in taken { not kept.overlaps(other) }
    }

    for step in 0..16 {
      way = Vector(0.0, 1.0).turned(F64(step) * tau / 16.0)

      // A name is wider than it's tall, so its middle has to be further off at the sides.
      offset = Vector(way.x * (reach + (size.x - size.y) / 2.0), way.y * reach)
      room = Patch { center: site + offset, size }
      is_own = other_sites.all(other => room.is_nearer(site, other))
      is_wanted = is_own or (stand_in is none and room.gap_to(site) >= shortest_line)
      if is_wanted and taken.all(other => not room.overlaps(other)) {
        if is_own {
          return Label { room, is_joined: room.gap_to(site) >= stray_gap }
        }

        stand_in = room
      }
    }

    reach += size.y / 4.0
    if reach > longest_reach and stand_in is some(room) { return Label { room, is_joined: true } }
  }
}
