// Sunlight, shadows and stars. All of it is drawn in the sun's frame.
import browser
import math { pi, tau }
import random
import ../rules/shade { Disc }
import ../rules/vector { Vector }
import ./pen { Pen }

// Three numbers from 0 to 1, which place and size a star or a streak.
data Speck { across: F64, along: F64, size: F64 }

const specks: List<Speck> = scatter(420)

fn scatter(count: Int) -> List<Speck> {
  var dice = random.new(7)
  List.filled_by(count, _ => Speck {
    across: dice.float(),
    along: dice.float(),
    size: dice.float(),
  })
}

pub fn draw_sunlight(pen: Pen, is_flaring: Bool) {
  light = pen.context.create_linear_gradient(-60, 0, 60, 0)
  light.add_color_stop(0, if is_flaring { "#e0762c" } else { "#3a3550" })
  light.add_color_stop(0.4, if is_flaring { "#96322a" } else { "#1b2444" })
  light.add_color_stop(1, if is_flaring { "#511630" } else { "#111a35" })
  pen.context.fill_style = light
  pen.context.fill_rect(-pen.horizon, -pen.horizon, 2.0 * pen.horizon, 2.0 * pen.horizon)
}

// The particles of a burst, which stream past from the sun.
pub fn draw_storm(pen: Pen, tick: Int) {
  pen.context.begin_path()
  for speck in specks[..150] {
    progress = speck.along + F64(tick) * (0.006 + 0.008 * speck.size)
    x = (2.0 * (progress - progress.floor()) - 1.0) * pen.horizon
    y = (2.0 * speck.across - 1.0) * pen.horizon
    pen.context.move_to(x, y)
    pen.context.line_to(x - 2.0 - 7.0 * speck.size, y)
  }

  pen.stroke("rgb(255 220 160 / 0.35)", 0.12)
}

// These come from the same discs that the rules test her against.
pub fn draw_shadows(pen: Pen, water: [Disc], color: Str) {
  pen.context.begin_path()
  for disc in water {
    center = Vector(F64(disc.center.x), F64(disc.center.y)) / 1000.0
    radius = F64(disc.radius) / 1000.0
    pen.context.rect(center.x, center.y - radius, 2.0 * pen.horizon, 2.0 * radius)
    pen.context.arc(center.x, center.y, radius, -pi / 2.0, 1.5 * pi)
  }

  pen.fill(color)
}

pub fn draw_stars(pen: Pen) {
  pen.context.fill_style = "rgb(215 225 255 / 0.6)"
  for speck in specks {
    place = Vector.polar(speck.across.sqrt() * pen.horizon, speck.along * tau)
    size = 0.09 + 0.17 * speck.size * speck.size
    pen.context.fill_rect(place.x, place.y, size, size)
  }
}
