// The shadows that the tanks will cast as a burst begins, in the sun's frame at that time. The
// present shadows are solid and run off the picture, so these are outlined and stop at the dial.
import browser
import ../rules/tank { Tank, bladder_radius }
import ../rules/vector { Vector }
import ../rules/walk { edge }
import ./pen { Pen }

// The points from which the two sides of a tank's shadow run away from the sun.
data Band { top: Vector, bottom: Vector }

fn Band.of(tank: Tank) -> Band {
  centers = tank.bladder_centers().sorted_by(center => center.y)
  rim = Vector(0.0, bladder_radius)
  Band { top: centers[0] - rim, bottom: centers[centers.size - 1] + rim }
}

// Where a ray through this point leaves the dial, or comes nearest to it.
fn on_dial(point: Vector) -> Vector {
  Vector(max(0.0, edge * edge - point.y * point.y).sqrt(), point.y)
}

// A side stops where it runs into another tank's shadow, so that bands which overlap are one shape.
fn end_of_side(start: Vector, bands: [Band]) -> F64 {
  var end = on_dial(start).x
  for band in bands {
    if band.top.y < start.y < band.bottom.y {
      share = (start.y - band.top.y) / (band.bottom.y - band.top.y)
      end = min(end, band.top.x + (band.bottom.x - band.top.x) * share)
    }
  }

  end
}

// Clipping to the dial would be simpler, but made each frame a sixth slower with no GPU.
pub fn draw(pen: Pen, tanks: [Tank], color: Str) {
  bands = tanks.map(tank => Band.of(tank))
  pen.context.save()
  pen.context.begin_path()
  for band in bands {
    pen.context.move_to(band.top.x, band.top.y)
    pen.context.arc(0, 0, edge, on_dial(band.top).angle(), on_dial(band.bottom).angle())
    pen.context.line_to(band.bottom.x, band.bottom.y)
  }

  pen.context.global_alpha = 0.08
  pen.fill(color)
  pen.context.global_alpha = 0.5
  for band in bands {
    for start in [band.top, band.bottom] {
      end = Vector(end_of_side(start, bands), start.y)
      if start.x < end.x { pen.line([start, end], color, max(0.12, 0.8 * pen.pixel)) }
    }
  }

  pen.context.restore()
}

test "a band's side stops in a band behind it, and isn't there inside one in front" {
  bands = [
    Band { top: Vector(-10.0, 0.0), bottom: Vector(-10.0, 6.0) },
    Band { top: Vector(8.0, 4.0), bottom: Vector(12.0, 8.0) },
  ]

  expect end_of_side(bands[0].top, bands) == edge and end_of_side(Vector(0.0, 24.0), bands) == 32.0
  expect end_of_side(bands[0].bottom, bands) == 10.0 and end_of_side(bands[1].top, bands) == -10.0
}
