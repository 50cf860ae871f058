import ./fixtures { played_to, practice, tank_at, world_with }
import ./vector { Vector }

fn Walk.carry_out(edit self, order: Order) {
  expect @obey(order) is none
  while not @her.is_still() { @advance() }
}

test "in the open, her dose rises on exactly the ticks of a burst" {
  var walk = Walk(practice())
  for (tick, dose) in [(99, 0), (100, 150), (129, 4500), (599, 4500), (600, 4750)] {
    walk = played_to(walk, tick)
    expect walk.dose == dose
  }
}

test "she's safe right to the edge of a shadow, and not past it" {
  (shelter_y, dose) = each((0.0, 0), (1.89, 0), (1.91, 4500), (-1.91, 4500))
  var walk = Walk(practice(shelter_y))
  walk = played_to(walk, 200)
  expect walk.dose == dose
}

test "the walk ends on the tick that she reaches the limit" {
  var walk = Walk(practice())
  walk = played_to(walk, 2000)
  expect (walk.ending(), walk.tick(), walk.dose) == (some(:overdosed), 981, 100_000)
}

test "a repair keeps its progress, and the airlock opens only when it's done" {
  var walk = Walk(practice(0.0))
  walk.carry_out(:crawl(:rung(4)))
  expect walk.work_left == [60]
  walk.carry_out(:crawl(:rung(2)))
  walk = played_to(walk, walk.tick() + 19)
  walk.carry_out(:crawl(:rung(0)))
  expect walk.work_left == [40] and walk.ending() is none

  walk.carry_out(:crawl(:rung(2)))
  walk = played_to(walk, walk.tick() + 100)
  expect walk.work_left == [0] and walk.ending() is none
  walk.carry_out(:crawl(:rung(0)))
  expect walk.ending() == :home
}

test "a repair is due until it's fixed, and then the airlock is" {
  var walk = Walk(practice()).ordered(:crawl(:rung(2)))
  expect walk.sites() == [
    Site { name: "Airlock", hold: :rung(0), place: Vector {}, status: :shut },
    Site { name: "Valve", hold: :rung(2), place: Vector(4.0, 0.0), status: :due, repair: 0 },
  ]

  walk = played_to(walk, 200)
  expect walk.sites().map(site => site.status) == [Status.due, :fixed]
  expect walk.sites_due().map(site => (site.name, site.hold)) == [("Airlock", Hold.rung(0))]
}

test "a kick at nothing loses her" {
  var walk = Walk(practice())
  walk.carry_out(:crawl(:handle(0, 1)))
  walk.carry_out(:kick(Vector(6.0, 0.0)))
  walk = played_to(walk, 2000)
  expect walk.ending() == :lost
}

test "her air lasts for one turn of the station" {
  var walk = Walk(Mission { ..practice(), start: world_with([], ticks_per_turn: 500) })
  walk = played_to(walk, 2000)
  expect walk.ending() == :out_of_air and walk.tick() == 500
}

test "pointing picks the nearest hold, but favors a repair" {
  walk = Walk(practice())
  expect walk.hold_near(Vector(5.4, 0.0)) == :rung(2)
  expect walk.hold_near(Vector(6.0, 0.0)) == :rung(3)
  expect walk.hold_near(Vector(6.0, -9.0)) is none
}

test "she can kick back from a tank that has swung beyond the edge" {
  far_out = world_with([tank_at(Vector(50.0, 0.0))])
  var walk = Walk(Mission { ..practice(), start: far_out, forecast: Forecast { bursts: [] } })
  walk.carry_out(:crawl(:handle(0, 10)))
  walk.carry_out(:kick(Vector(-6.0, 0.0)))
  walk = played_to(walk, walk.tick() + 600)
  expect walk.her.rests_on(:rung(5))
}
