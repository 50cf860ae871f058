import ../rules/clean_runs { clean_run }
import ../rules/holds
import ../rules/lookahead
import ../rules/missions { Shift }
import ./guides
import ./layout { distance_from }

// A diamond, which is the widest mark, reaches 1.3 m from its hold, and the dial is 40 m out.
fn expect_clear_names(walk: Walk, scale: F64) {
  letter = Vector(7.0, 14.0) * scale
  flight = lookahead.flight(walk)
  named = laid_out(names(walk), guides.taken_by(walk, flight), words => {
    Vector(letter.x * F64(words.size), letter.y)
  })

  places = holds.all(walk.world).map(hold => walk.world.on_board(hold.position(walk.world)))
  for (name, room) in named {
    expect places.all(place => distance_from(room, place) > 1.3)
    if flight?.path.last() is some(foot) {
      flag = [foot, foot + Vector(0.0, -4.0), foot + Vector(2.8, -3.0)]
      expect flag.all(corner => distance_from(room, corner) > 0.2)
    }

    expect distance_from(room, name.site) < 10.0
    expect Vector(room.center.x.abs(), room.center.y.abs()).distance_to(room.size / -2.0) < 40.0
  }
}

// The scales are those of a desktop and a phone.
test "all through a winning walk, each name is near its place and clear of every mark" {
  set_time_limit(2m)
  (shift, scale) = (each(Shift.all), each(0.115, 0.21))
  var walk = Walk(shift.mission())
  for (tick, order) in clean_run(shift) {
    while walk.tick() < tick {
      if walk.tick() % 30 == 0 { expect_clear_names(walk, scale) }
      walk.advance()
    }

    expect walk.obey(order) is none
  }
}
