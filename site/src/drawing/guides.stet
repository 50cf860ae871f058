// What her visor adds to the view: her route, her flight and the shelter to come.
import browser
import math { pi }
import ../rules/briefing { Change }
import ../rules/holds { Hold }
import ../rules/lookahead { Flight, Shelter }
import ../rules/vector { Vector }
import ../rules/walk { Walk }
import ../rules/world { World }
import ./bands
import ./hardware
import ./layout { Patch }
import ./pen { Pen, chalk, danger, faded, night, picked, safe, suit }

// The side of the square that a hold has for its marks. The diamond fills it, but for its line.
const room_for_marks = 2.7
const diamond_radius = room_for_marks / 2.0 - 0.15

const halo = faded(safe, 0.25)

const pole_height = 4.0
const pennant = Vector(2.8, 2.0)

// What a site's name keeps clear of. Every hold has room for its marks, whether or not they show.
pub fn taken_by(walk: Walk, flight: read Flight?) -> List<Patch> {
  var taken =
    holds.all(walk.world).map(hold => Patch.square(hold.place(walk.world), room_for_marks))
  if flight is some(flown) and flown.landing is :catches(_) and flown.path.last() is some(foot) {
    taken.push(flag_room(foot))
  }

  taken
}

// Outlines of the tanks where a burst will find them, and the shadows that they'll cast.
pub fn draw_coming_tanks(pen: Pen, then: World, color: Str) {
  pen.in_suns_frame(then, () => {
    bands.draw(pen, then.tanks, color)

    // At full strength, a dash that crossed a hold could be taken for its green dot.
    pen.context.global_alpha = 0.7
    pen.dashed(
      () => for tank in then.tanks {
        hardware.trace_cage(pen, tank)
        pen.stroke(color, max(0.14, 0.9 * pen.pixel))
      }
    )
  })
}

// These marks are wider than a green dot, which goes on top, so a hold can show them all.
pub fn draw_picked_holds(pen: Pen, safe_holds: [Hold], now: World) {
  diamond = List.filled_by(5, corner => Vector.polar(diamond_radius, F64(corner) * pi / 2.0))
  for hold in safe_holds {
    center = hold.place(now)
    pen.line(diamond.map(corner => center + corner), picked, max(0.22, 1.2 * pen.pixel))
  }
}

// A hold that a kick gains gets a ring, and one that it loses is crossed out.
pub fn draw_change(pen: Pen, change: Change, now: World) {
  width = max(0.26, 1.4 * pen.pixel)
  for hold in change.gained { pen.ring(hold.place(now), 0.62, chalk, width) }
  for hold in change.lost {
    center = hold.place(now)
    for arm in [Vector(0.8, 0.8), Vector(0.8, -0.8)] {
      pen.line([center - arm, center + arm], danger, width)
    }
  }
}

pub fn draw_safe_holds(pen: Pen, shelter: Shelter, now: World) {
  for hold in shelter.safe_holds(now.tick) {
    pen.disc(hold.place(now), 0.8, halo)
    pen.disc(hold.place(now), 0.45, safe)
  }
}

pub fn draw_route(pen: Pen, walk: Walk) {
  places = walk.her.route.map(hold => hold.place(walk.world))
  goal = places.last() else return
  pen.line(places, faded(chalk, 0.4), 0.5)
  pen.ring(goal, 1.0, chalk, 0.2)
}

// Rings the hold that a click would send her to, in red if she can't crawl there.
pub fn draw_cursor(pen: Pen, walk: Walk, place: Vector) {
  hold = walk.hold_near(place) else return
  can_reach = walk.her.grip is some(grip) and grip.route_to(walk.world, hold) is not none
  pen.ring(hold.place(walk.world), 1.2, if can_reach { chalk } else { danger }, 0.15)
}

pub fn draw_flight(pen: Pen, flight: Flight, tick: Int) {
  ahead = flight.path[min(tick - flight.start, flight.path.size)..]
  end = ahead.last() else return
  color = if flight.landing is :catches(_) { chalk } else { danger }

  // The dashes are laid from the far end, so that they stay put as she flies.
  pen.dashed(() => pen.line(ahead.reversed(), color, 0.25))
  if flight.landing is :catches(_) { draw_flag(pen, end) } else { pen.ring(end, 1.1, color, 0.25) }
  pen.disc(end, 0.45, color)
}

// It stands where she'll land. A dark outline goes first, so that it shows among the other marks.
fn draw_flag(pen: Pen, foot: Vector) {
  top = foot + Vector(0.0, -pole_height)
  tip = top + Vector(pennant.x, pennant.y / 2.0)
  pen.line([foot, top], night, 0.8)
  pen.line([top, tip, top + Vector(0.0, pennant.y)], night, 0.5)
  pen.fill(suit)
  pen.line([foot, top], chalk, 0.35)
}

// It takes in the dot at the flag's foot, and the outline round its tip.
fn flag_room(foot: Vector) -> Patch {
  (dot, outline) = (0.5, 0.3)
  Patch.between(foot - Vector(dot, pole_height + outline), foot + Vector(pennant.x + outline, dot))
}

// The two pushes of a kick, as arrows of the same length.
pub fn draw_pushes(pen: Pen, walk: Walk, kick: Vector) {
  tank = walk.world.tanks[walk.her.held_tank() else return]
  center = walk.world.on_board(tank.body.position)
  draw_arrow(pen, center, kick * 1.5, chalk)
  draw_arrow(pen, center, kick * -1.5, "#8fd8ff")
}

fn draw_arrow(pen: Pen, from: Vector, span: Vector, color: Str) {
  tip = Vector(span.length() + 1.0, 0.0)
  pen.placed(from, span.angle(), () => {
    pen.line([Vector(1.0, 0.0), tip], color, 0.4)
    pen.line([tip + Vector(-1.0, -0.9), tip, tip + Vector(-1.0, 0.9)], color, 0.4)
  })
}
