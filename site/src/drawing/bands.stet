// The shadows that the tanks will cast as a burst begins, in the sun's frame at that time. The
// present shadows are solid and run off the picture, so these are outlined and stop at the dial.
import browser
import math { tau }
import ../rules/tank { Tank, bladder_radius }
import ../rules/vector { Vector }
import ../rules/walk { edge }
import ./pen { Pen }
import ./sky

// The points from which the two sides of a tank's shadow run away from the sun.
data Band { top: Vector, bottom: Vector }

fn Band.of(tank: Tank) -> Band {
  centers = tank.bladder_centers().sorted_by(center => center.y)
  rim = Vector(0.0, bladder_radius)
  Band { top: centers[0] - rim, bottom: centers[centers.size - 1] + rim }
}

// A side stops where it runs into another tank's shadow, so that bands which overlap are one shape.
fn end_of_side(start: Vector, bands: [Band]) -> F64 {
  var end = edge
  for band in bands {
    if band.top.y < start.y < band.bottom.y {
      share = (start.y - band.top.y) / (band.bottom.y - band.top.y)
      end = min(end, band.top.x + (band.bottom.x - band.top.x) * share)
    }
  }

  end
}

pub fn draw(pen: Pen, tanks: [Tank], color: Str) {
  pen.context.save()
  pen.context.begin_path()
  pen.context.arc(0, 0, edge, 0, tau)
  pen.context.clip()
  pen.context.global_alpha = 0.08
  sky.draw_shadows(pen, tanks.flat_map(tank => tank.water()), color)

  pen.context.global_alpha = 0.5
  bands = tanks.map(tank => Band.of(tank))
  for band in bands {
    for start in [band.top, band.bottom] {
      end = Vector(end_of_side(start, bands), start.y)
      if start.x < end.x { pen.line([start, end], color, max(0.12, 0.8 * pen.pixel)) }
    }
  }

  pen.context.restore()
}

test "a band's side stops in a band behind it, and isn't there inside one in front" {
  bands = [
    Band { top: Vector(-10.0, 0.0), bottom: Vector(-10.0, 6.0) },
    Band { top: Vector(8.0, 4.0), bottom: Vector(12.0, 8.0) },
  ]

  expect end_of_side(bands[0].top, bands) == edge and end_of_side(bands[1].bottom, bands) == edge
  expect end_of_side(bands[0].bottom, bands) == 10.0 and end_of_side(bands[1].top, bands) == -10.0
}
