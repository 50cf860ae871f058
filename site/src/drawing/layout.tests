import ./camera { Camera }

// Names are this big on a desktop and on a phone.
const sizes = [Vector(7.9, 1.6), Vector(14.5, 3.5)]

test "a name stays just below its site while there's room" {
  room = room_beside(Vector(5.0, 2.0), each(sizes), [Patch.square(Vector(5.0, -3.0), 3.0)], []).room
  expect room.center.distance_to(Vector(5.0, 5.6)) < 1e-9
}

// She wanders from the site, 2 m at a step, and is exposed all the way. She can't survive more than
// about 60 m of crawling like that.
type Wander = List<u8> where it.size <= 30

test "wherever she's exposed, a name keeps clear of it and near its site" (wander: Wander) {
  size = each(sizes)
  var burns: List<Vector> = [Vector {}], bearing = 1.5
  for turn in wander {
    bearing += F64(turn)
    for _ in 0..8 {
      burns.push(burns[burns.size - 1] + Vector.polar(0.25, bearing))
    }
  }

  room = room_beside(Vector {}, size, burns.map(burn => Patch.square(burn, 3.0)), []).room
  for burn in burns { expect distance_from(room, burn) > 1.49 }
  expect distance_from(room, Vector {}) < 9.0
}

pub fn distance_from(patch: Patch, point: Vector) -> F64 {
  (low, high) = (patch.center - patch.size / 2.0, patch.center + patch.size / 2.0)
  point.distance_to(Vector(point.x.clamp(low.x, high.x), point.y.clamp(low.y, high.y)))
}

// Fonts differ from one system to the next. A wide one leaves the least room.
pub type Font = narrow | wide

// About the room that words take, on a canvas of this size.
pub data Guess { canvas: Camera, font: Font = :wide }

pub Guess is Ruler {
  fn canvas_size(self) -> Vector { @canvas.sight() }

  fn size_of(self, words: Str) -> Vector {
    letters = 7.0 * F64(words.size)
    width = if @font == :narrow { letters } else { max(14.0, letters + 3.0) }
    Vector(width, 14.0) * max(0.115, 0.9 / @canvas.pixels_per_meter())
  }
}

// The canvases of windows from 568 by 270 and 320 by 553, up to a desktop's.
pub const canvases = [
  Camera { width: 280.0, height: 206.0 }, Camera { width: 452.0, height: 216.0 },
  Camera { width: 280.0, height: 256.0 }, Camera { width: 379.0, height: 267.0 },
  Camera { width: 280.0, height: 448.0 }, Camera { width: 320.0, height: 255.0 },
  Camera { width: 320.0, height: 320.0 }, Camera { width: 390.0, height: 390.0 },
  Camera { width: 864.0, height: 728.0 },
]
