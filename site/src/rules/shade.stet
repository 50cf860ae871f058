// Whether water stands between a point and the sun. The sun is so far away toward negative x that
// its rays are parallel. Lengths here are whole millimeters, so that the answer is exact.
import ./vector { Vector }

pub data Point { x: Int, y: Int }
pub data Disc { center: Point, radius: Int }

pub fn millimeters(meters: F64) -> Int {
  (meters * 1000.0).round().to_int() else panic("a length isn't finite")
}

pub fn Point.of(position: Vector) -> Point {
  Point { x: millimeters(position.x), y: millimeters(position.y) }
}

spec fn is_inside(disc: Disc, x: Int, y: Int) -> Bool {
  (across, down) = (x - disc.center.x, y - disc.center.y)
  across * across + down * down <= disc.radius * disc.radius
}

// This is what "blocked" means: somewhere on the way from the point to the sun, it's in the disc.
pub spec fn meets_disc(point: Point, disc: Disc) -> Bool {
  any x: Int { x <= point.x and is_inside(disc, x, point.y) }
}

fn Disc.blocks(self, point: Point) -> Bool {
  claim result == meets_disc(point, self)

  // If any of the line is in the disc, then the part that's nearest to its center is.
  nearest_x = min(point.x, @center.x)
  (across, down) = (nearest_x - @center.x, point.y - @center.y)
  is_blocked = across * across + down * down <= @radius * @radius
  prove is_blocked == is_inside(self, nearest_x, point.y)
  is_blocked
}

pub fn is_shaded(point: Point, water: [Disc]) -> Bool {
  claim result == any disc in water { meets_disc(point, disc) }

  water.any(disc => disc.blocks(point))
}
