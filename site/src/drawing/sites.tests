import ../rules/clean_runs { clean_run }
import ../rules/holds
import ../rules/lookahead
import ../rules/missions { Shift }
import ./camera { Camera }
import ./dial
import ./guides
import ./layout { canvases, distance_from, size_on }

// A diamond, which is the widest mark, reaches 1.3 m from its hold, and the picture 45 m from the
// hub.
fn expect_clear_names(walk: Walk, scale: F64) {
  letter = Vector(7.0, 14.0) * scale
  flight = lookahead.flight(walk)
  taken = guides.taken_by(walk, flight, _ => Vector(14.0, 14.0) * scale)
  named = laid_out(names(walk), taken, words => { Vector(letter.x * F64(words.size), letter.y) })

  places = holds.all(walk.world).map(hold => walk.world.on_board(hold.position(walk.world)))
  for (name, label) in named {
    room = label.room
    expect places.all(place => distance_from(room, place) > 1.3)
    if flight?.path.last() is some(foot) {
      flag = [foot, foot + Vector(0.0, -4.0), foot + Vector(2.8, -3.0)]
      expect flag.all(corner => distance_from(room, corner) > 0.2)
    }

    expect distance_from(room, name.site) < 9.0 and dial.burst_near(walk, room.center) is none
    expect room.center.x.abs() + room.size.x / 2.0 <= 45.0
    expect room.center.y.abs() + room.size.y / 2.0 <= 45.0
  }
}

// The scales are those of a desktop, a phone and the smallest phone.
test "all through a winning walk, each name is near its place and clear of every mark" {
  set_time_limit(2m)
  (shift, scale) = (each(Shift.all), each(0.115, 0.21, 0.275))
  var walk = Walk(shift.mission())
  for (tick, order) in clean_run(shift) {
    while walk.tick() < tick {
      if walk.tick() % 30 == 0 { expect_clear_names(walk, scale) }
      walk.advance()
    }

    expect walk.obey(order) is none
  }
}

test "Scrubber is nearest to its own repair, in The Big One in a window of 667 by 331" {
  (walk, canvas) = (Walk(Shift.big_one.mission()), Camera { width: 379.0, height: 267.0 })
  taken = guides.taken_by(walk, none, words => size_on(canvas, words))
  (name, label) = laid_out(names(walk), taken, words => size_on(canvas, words))[1]
  nearest = names(walk).min_by(other => other.site.distance_to(label.room.center))
  expect name.words == "Scrubber" and nearest?.words == "Scrubber"
}

// A name with no line has to be near its place, and nearest to it by its middle and by its edge.
fn expect_plain_names(walk: Walk, canvas: Camera) {
  taken = guides.taken_by(walk, lookahead.flight(walk), words => size_on(canvas, words))
  named = laid_out(names(walk), taken, words => size_on(canvas, words))
  places = holds.all(walk.world).map(hold => walk.world.on_board(hold.position(walk.world)))
  for (name, label) in named {
    room = label.room
    expect places.all(place => distance_from(room, place) > 1.3)
    expect 2.0 * room.center.x.abs() + room.size.x <= canvas.sight().x
    expect 2.0 * room.center.y.abs() + room.size.y <= canvas.sight().y
    if label.is_joined { continue }
    expect distance_from(room, name.site) < 9.0
    expect names(walk).min_by(it => it.site.distance_to(room.center)) == name
    expect names(walk).min_by(it => distance_from(room, it.site)) == name
  }
}

test "on any screen, all through a winning walk, it's plain which place each name belongs to" {
  set_time_limit(2m)
  shift = each(Shift.all)
  var walk = Walk(shift.mission())
  for (tick, order) in clean_run(shift) {
    while walk.tick() < tick {
      if walk.tick() % 120 == 0 {
        for canvas in canvases { expect_plain_names(walk, canvas) }
      }

      walk.advance()
    }

    expect walk.obey(order) is none
  }
}
