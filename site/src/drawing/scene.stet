// Puts the picture together, from back to front.
import ../rules/vector { Vector }
import ../rules/walk { Walk }
import ../rules/world { World }
import ./dial
import ./figure
import ./hardware
import ./pen { Pen, night }
import ./sites
import ./sky

pub fn in_suns_frame(pen: Pen, world: World, draw: fn()) {
  pen.placed(Vector {}, -world.angle(), draw)
}

pub fn draw_astronaut(pen: Pen, walk: Walk) {
  in_suns_frame(pen, walk.world, () => figure.draw(pen, walk))
}

pub fn draw_surroundings(pen: Pen, walk: Walk) {
  draw_world(pen, walk.world, walk.outlook() is :raging(_))
  dial.draw(pen, walk)
  sites.draw(pen, walk)
}

pub fn draw_world(pen: Pen, world: World, is_flaring: Bool) {
  water = world.water()
  in_suns_frame(pen, world, () => {
    sky.draw_sunlight(pen, is_flaring)
    if is_flaring { sky.draw_storm(pen, world.tick) }
    sky.draw_shadows(pen, water, night)
    sky.draw_stars(pen)
  })

  hardware.draw_station(pen, world.station)
  in_suns_frame(pen, world, () => {
    for index in 0..world.tanks.size { hardware.draw_tether(pen, world, index) }

    // A second, fainter coat dims the trusses and tethers that are in shade.
    sky.draw_shadows(pen, water, "rgb(4 6 14 / 0.4)")
    for tank in world.tanks { hardware.draw_tank(pen, tank) }
  })
}
