// The trusses, the tanks and their tethers.
import browser
import math { tau }
import ../rules/holds
import ../rules/station { Beam, Station, beam_half_width }
import ../rules/tank { Tank, bladder_radius, cage_radius }
import ../rules/vector { Vector }
import ../rules/world { World }
import ./pen { Pen }

const steel = "#aab6cf"
const handhold = "#f0e2c0"

pub fn draw_station(pen: Pen, station: Station) {
  // Stays as thin as wire hold the trusses to the hub. They're no use to climb.
  for beam in station.beams {
    pen.line([Vector {}, beam.to], "rgb(170 182 207 / 0.1)", 0.12)
  }

  for beam in station.beams { draw_beam(pen, beam) }
  for rung in station.rungs { pen.disc(rung, 0.28, handhold) }
}

fn draw_beam(pen: Pen, beam: Beam) {
  along = beam.to - beam.from
  side = along.unit().quarter_turned() * beam_half_width
  braces = along.length().round().to_int_clamped(1, 1000)
  zigzag = List.filled_by(braces + 1, i => {
    beam.from + along * (F64(i) / F64(braces)) + side * (if i % 2 == 0 { 1.0 } else { -1.0 })
  })

  pen.line(zigzag, "#66739a", 0.12)
  corners = [beam.from + side, beam.to + side, beam.to - side, beam.from - side, beam.from + side]
  pen.line(corners, steel, max(0.17, 0.8 * pen.pixel))
}

pub fn draw_tether(pen: Pen, world: World, tank: Int) {
  points = List.filled_by(17, i => holds.along_tether(world, tank, F64(i) / 16.0))
  pen.line(points, "#d99a62", 0.16)
  pen.ring(points[0], 0.5, "#d99a62", 0.16)
  for number in 1..=holds.knot_count {
    pen.disc(holds.Hold.knot(tank, number).position(world), 0.22, handhold)
  }
}

pub fn draw_tank(pen: Pen, tank: Tank) {
  trace_cage(pen, tank)
  pen.fill("rgb(10 20 42 / 0.45)")
  pen.stroke(steel, 0.17)
  for center in tank.bladder_centers() { draw_bladder(pen, center) }
  for number in 0..tank.handle_count() {
    handle = tank.handle(number)
    pen.line([handle.position, handle.position - handle.outward * 0.9], steel, 0.13)
    pen.disc(handle.position, 0.26, handhold)
  }
}

pub fn trace_cage(pen: Pen, tank: Tank) {
  pen.placed(tank.body.position, tank.body.angle, () => {
    pen.context.begin_path()
    pen.context.round_rect(-tank.extent(), -cage_radius, 2.0 * tank.extent(), 2.0 * cage_radius, [
      cage_radius,
    ])
  })
}

// It's lit from negative x, so it has to be drawn in the sun's frame.
fn draw_bladder(pen: Pen, center: Vector) {
  shine =
    pen.context.create_radial_gradient(center.x - 1.1, center.y, 0.1, center.x - 0.4, center.y, 2.4)
  shine.add_color_stop(0, "#d9f6ff")
  shine.add_color_stop(0.3, "#56b8f0")
  shine.add_color_stop(1, "#0d2f6e")
  pen.context.begin_path()
  pen.context.arc(center.x, center.y, bladder_radius, 0, tau)
  pen.context.fill_style = shine
  pen.context.fill()
  pen.stroke("rgb(170 225 255 / 0.5)", 0.08)
}
