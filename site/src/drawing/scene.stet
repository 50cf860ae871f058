// Puts the picture together, from back to front.
import ../rules/briefing { Report }
import ../rules/forecast { Burst }
import ../rules/logbook { Logbook }
import ../rules/lookahead { Flight, Shelter }
import ../rules/vector { Vector }
import ../rules/walk { Walk }
import ../rules/world { World }
import ./dial
import ./figure
import ./guides
import ./hardware
import ./labels
import ./lettering
import ./pen { Pen, faded, night, picked, safe }
import ./sites
import ./sky
import ./trail

// What the picture shows in play, besides the walk itself.
pub data Visor {
  flight: read Flight?,
  shelter: read Shelter?,
  // This is on the picked burst, or else the present or next one.
  report: read Report?,
  picked: Burst?,
  caption: [Text],
  aimed_kick: Vector?,
  hover: Vector?,
}

pub fn draw_play(pen: Pen, book: Logbook, visor: Visor) {
  walk = book.walk
  rooms = labels.in_play(pen, walk, visor.flight)
  draw_surroundings(pen, walk)
  if visor.report is some(:foretold(prospect, _)) and walk.tick() < prospect.burst.start {
    guides.draw_coming_tanks(pen, prospect.world, if visor.picked is none { safe } else { picked })
  }

  trail.draw_wake(pen, book.marks)

  // A name's line goes under the words and the handholds' marks, so that it hides none.
  lettering.draw_lines(pen, rooms)
  if visor.picked is some(burst) { dial.draw_picked_arc(pen, walk, burst) }

  // The dial's words go on after the sun and the picked arc, which would hide them.
  lettering.draw_numbers(pen, rooms, walk, visor.picked)
  lettering.draw_letters(pen, rooms, walk)
  lettering.draw_caption(pen, rooms, visor.caption)
  if visor.report is some(:foretold(prospect, change)) {
    if visor.picked is not none { guides.draw_picked_holds(pen, prospect.safe, walk.world) }
    if change is some(cost) { guides.draw_change(pen, cost, walk.world) }
  }

  if visor.shelter is some(shelter) { guides.draw_safe_holds(pen, shelter, walk.world) }
  if visor.flight is some(flight) { guides.draw_flight(pen, flight, walk.tick()) }
  if visor.aimed_kick is some(kick) {
    guides.draw_pushes(pen, walk, kick)
  } else {
    guides.draw_route(pen, walk)
  }

  lettering.draw_name_tag(pen, rooms, walk)
  if visor.hover is some(place) { guides.draw_cursor(pen, walk, place) }
  draw_astronaut(pen, walk)

  // The names go on last, so that nothing which passes by can cover one.
  lettering.draw_names(pen, rooms)
}

// The mission log's chart, as far as the replay has got.
pub fn draw_log(pen: Pen, book: Logbook, replayed: Walk) {
  marks = book.marks[..replayed.tick() + 1]
  rooms = labels.on_chart(pen, book, replayed)
  draw_surroundings(pen, replayed)
  lettering.draw_letters(pen, rooms, replayed)
  trail.draw_chart(pen, marks, book.entries)
  lettering.draw_lines(pen, rooms)
  draw_astronaut(pen, replayed)
  trail.draw_burns(pen, marks)
  lettering.draw_names(pen, rooms)
}

fn draw_surroundings(pen: Pen, walk: Walk) {
  draw_world(pen, walk.world, walk.outlook() is :raging(_))
  dial.draw(pen, walk)
  sites.draw(pen, walk)
}

fn draw_astronaut(pen: Pen, walk: Walk) {
  pen.in_suns_frame(walk.world, () => figure.draw(pen, walk))
}

pub fn draw_world(pen: Pen, world: World, is_flaring: Bool) {
  water = world.water()
  pen.in_suns_frame(world, () => {
    sky.draw_sunlight(pen, is_flaring)
    if is_flaring { sky.draw_storm(pen, world.tick) }
    sky.draw_shadows(pen, water, night)
    sky.draw_stars(pen)
  })

  hardware.draw_station(pen, world.station)
  pen.in_suns_frame(world, () => {
    for index in 0..world.tanks.size { hardware.draw_tether(pen, world, index) }

    // A second, fainter coat dims the trusses and tethers that are in shade.
    sky.draw_shadows(pen, water, faded(night, 0.4))
    for tank in world.tanks { hardware.draw_tank(pen, tank) }
  })
}
