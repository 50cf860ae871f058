// The camera turns with the station, and keeps the hub in the middle of the canvas.
import ../rules/vector { Vector }

// How many meters show across the canvas's shorter side.
pub const meters_across = 90.0

// The canvas's size, in CSS pixels.
pub data Camera { width: F64, height: F64 }

pub fn Camera.pixels_per_meter(self) -> F64 { max(1.0, min(@width, @height)) / meters_across }

// The canvas's size in meters.
pub fn Camera.sight(self) -> Vector { Vector(@width, @height) / @pixels_per_meter() }

// The place on board that's under a point of the canvas.
pub fn Camera.place_at(self, x: F64, y: F64) -> Vector {
  Vector(x - @width / 2.0, y - @height / 2.0) / @pixels_per_meter()
}

expect Camera { width: 1200.0, height: 900.0 }.place_at(700.0, 400.0) == Vector(10.0, -5.0)
