// A tank is a row of round bladders full of water, in a cage that has handles all round it.
import math { pi }
import ./body { Body }
import ./shade { Disc, Point }
import ./vector { Vector }

pub const bladder_radius = 1.9
pub const cage_radius = 2.5
const bladder_spacing = 2.4
const bladder_mass = 130.0

pub type BladderCount = Int where 2 <= it <= 4

// `anchor` is the station's rung that the tether is tied to.
pub data Tank { body: Body, bladders: BladderCount, anchor: Int, tether_length: F64 }

pub fn Tank.new(bladders: BladderCount, anchor: Int, tether_length: F64) -> Tank {
  mass = bladder_mass * F64(bladders)
  length = bladder_spacing * F64(bladders - 1) + 2.0 * cage_radius
  inertia = mass * (length * length + 4.0 * cage_radius * cage_radius) / 12.0
  Tank { body: Body { mass, inertia }, bladders, anchor, tether_length }
}

// How far a bladder is from the tank's center, along its length.
pub fn Tank.bladder_offset(self, bladder: Int) -> F64 {
  (F64(bladder) - F64(@bladders - 1) / 2.0) * bladder_spacing
}

pub fn Tank.bladder_center(self, bladder: Int) -> Vector {
  @body.position + Vector.polar(@bladder_offset(bladder), @body.angle)
}

pub fn Tank.bladder_centers(self) -> List<Vector> {
  List.filled_by(@bladders, bladder => @bladder_center(bladder))
}

// No part of the cage is further than this from the tank's center.
pub fn Tank.extent(self) -> F64 { @bladder_offset(@bladders - 1) + cage_radius }

// The water in one bladder, to the nearest millimeter.
pub spec fn Tank.bladder_disc(self, bladder: Int) -> Disc {
  Disc { center: Point.of(@bladder_center(bladder)), radius: shade.millimeters(bladder_radius) }
}

pub fn Tank.water(self) -> List<Disc> {
  radius = shade.millimeters(bladder_radius)
  @bladder_centers().map(center => Disc { center: Point.of(center), radius })
}

// Handles are numbered clockwise. There's one on each side of each bladder, and three at each end.
pub fn Tank.handle_count(self) -> Int { 2 * (@bladders + 3) }

pub fn Tank.handles_beside(self, handle: Int) -> List<Int> {
  [(handle + 1) % @handle_count(), (handle - 1).floor_mod(@handle_count())]
}

// The tether is tied to the middle of one side, so that a tank hangs broadside on.
pub fn Tank.tethered_handle(self) -> Int { @bladders / 2 }

pub data Handle { position: Vector, outward: Vector }

pub fn Tank.handle(self, number: Int) -> Handle {
  // The second half of the handles is the first half, turned about the tank's center.
  half = @handle_count() / 2
  (place, side) = (number % half, if number < half { 1.0 } else { -1.0 })
  bladder = min(place, @bladders - 1)
  eighths_round_end = F64(place - bladder)
  outward = Vector.polar(side, @body.angle - pi / 2.0 + eighths_round_end * pi / 4.0)
  center = @body.position + Vector.polar(side * @bladder_offset(bladder), @body.angle)
  Handle { position: center + outward * cage_radius, outward }
}
