// A position, a velocity or a direction. Lengths are in meters and y points down, so a positive
// angle turns clockwise.
pub data Vector { x: F64 = 0.0, y: F64 = 0.0 }
pub Vector is vector

pub fn Vector.new(x: F64, y: F64) -> Vector { Vector { x, y } }

pub fn Vector.polar(length: F64, angle: F64) -> Vector {
  Vector(length * angle.cos(), length * angle.sin())
}

pub fn Vector.length(self) -> F64 { @dot(self).sqrt() }
pub fn Vector.angle(self) -> F64 { @y.atan2(@x) }
pub fn Vector.distance_to(self, other: Vector) -> F64 { (other - self).length() }
pub fn Vector.dot(self, other: Vector) -> F64 { @x * other.x + @y * other.y }
pub fn Vector.cross(self, other: Vector) -> F64 { @x * other.y - @y * other.x }
pub fn Vector.quarter_turned(self) -> Vector { Vector(-@y, @x) }

pub fn Vector.turned(self, angle: F64) -> Vector {
  self * angle.cos() + @quarter_turned() * angle.sin()
}

// A vector of zero has no direction, and stays zero.
pub fn Vector.unit(self) -> Vector {
  length = @length()
  if length == 0.0 { self } else { self / length }
}

// Loses `amount` of its length, or all of it if it's no longer than that.
pub fn Vector.shortened(self, amount: F64) -> Vector {
  if @length() <= amount { Vector {} } else { self - @unit() * amount }
}

expect Vector(3.0, 4.0).shortened(2.5) == Vector(1.5, 2.0)
expect Vector(3.0, 4.0).shortened(9.0) == Vector {}
expect Vector {}.unit() == Vector {}
expect Vector(2.0, 0.0).turned(1.5707963).distance_to(Vector(0.0, 2.0)) < 1e-6
