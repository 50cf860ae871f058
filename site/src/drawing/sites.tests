import ../rules/clean_runs { clean_run }
import ../rules/holds
import ../rules/logbook { Logbook }
import ../rules/lookahead
import ../rules/missions { Shift }
import ./camera { Camera }
import ./dial
import ./guides
import ./layout { canvases, distance_from, size_on }
import ./trail

fn laid_out_in_play(walk: Walk, sight: Vector, size_of: fn(Str) -> Vector) -> List<(Name, Label)> {
  laid_out(walk, guides.taken_by(walk, lookahead.flight(walk), sight, size_of), sight, size_of)
}

// A diamond, which is the widest mark, reaches 1.3 m from its hold, and the picture 45 m from the
// hub.
fn expect_clear_names(walk: Walk, scale: F64) {
  letter = Vector(7.0, 14.0) * scale
  flight = lookahead.flight(walk)
  named = laid_out_in_play(
    walk,
    Vector(90.0, 90.0),
    words => Vector(letter.x * F64(words.size), letter.y),
  )
  places = holds.all(walk.world).map(hold => walk.world.on_board(hold.position(walk.world)))
  for (name, label) in named {
    room = label.room
    expect places.all(place => distance_from(room, place) > 1.3)
    if flight?.path.last() is some(foot) {
      flag = [foot, foot + Vector(0.0, -4.0), foot + Vector(2.8, -3.0)]
      expect flag.all(corner => distance_from(room, corner) > 0.2)
    }

    expect distance_from(room, name.site) < 9.0 and dial.burst_near(walk, room.center) is none
    expect room.center.x.abs() + room.size.x / 2.0 <= 45.0
    expect room.center.y.abs() + room.size.y / 2.0 <= 45.0
  }
}

// The scales are those of a desktop, a phone and the smallest phone.
test "all through a winning walk, each name is near its place and clear of every mark" {
  set_time_limit(2m)
  (shift, scale) = (each(Shift.all), each(0.115, 0.21, 0.275))
  var walk = Walk(shift.mission())
  for (tick, order) in clean_run(shift) {
    while walk.tick() < tick {
      if walk.tick() % 30 == 0 { expect_clear_names(walk, scale) }
      walk.advance()
    }

    expect walk.obey(order) is none
  }
}

test "Scrubber is nearest to its own repair, in The Big One in a window of 667 by 331" {
  (walk, canvas) = (Walk(Shift.big_one.mission()), Camera { width: 379.0, height: 267.0 })
  (name, label) = laid_out_in_play(walk, canvas.sight(), words => size_on(canvas, words))[1]
  nearest = names(walk).min_by(other => other.site.distance_to(label.room.center))
  expect name.words == "Scrubber" and nearest?.words == "Scrubber"
}

// A name with no line has to be near its place, and nearest to it by its middle and by its edge. A
// line has to be long enough to see, and to touch no other name or place.
fn expect_plain_names(named: [(Name, Label)], canvas: Camera) {
  for (name, label) in named {
    room = label.room
    expect 2.0 * room.center.x.abs() + room.size.x <= canvas.sight().x
    expect 2.0 * room.center.y.abs() + room.size.y <= canvas.sight().y
    line = room.edge_toward(name.site) - name.site
    expect if label.is_joined { line.length() > 5.0 } else { distance_from(room, name.site) < 9.0 }
    for (other, its) in named {
      if other == name { continue }
      if label.is_joined {
        points = List.filled_by(21, step => name.site + line * (F64(step) / 20.0))
        expect points.all(
          at => distance_from(its.room, at) > 0.0 and at.distance_to(other.site) > 3.0
        )
      } else {
        expect room.center.distance_to(name.site) < room.center.distance_to(other.site)
        expect distance_from(room, name.site) < distance_from(room, other.site)
      }
    }
  }
}

fn expect_plain_names_in_play(walk: Walk, canvas: Camera) {
  named = laid_out_in_play(walk, canvas.sight(), words => size_on(canvas, words))
  expect_plain_names(named, canvas)
  for hold in holds.all(walk.world) {
    place = walk.world.on_board(hold.position(walk.world))
    expect named.all(((_, label)) => distance_from(label.room, place) > 1.3)
  }
}

test "on any screen, all through a winning walk, it's plain which place each name belongs to" {
  set_time_limit(2m)
  shift = each(Shift.all)
  var walk = Walk(shift.mission())
  for (tick, order) in clean_run(shift) {
    while walk.tick() < tick {
      if walk.tick() % 120 == 0 {
        for canvas in canvases { expect_plain_names_in_play(walk, canvas) }
      }

      walk.advance()
    }

    expect walk.obey(order) is none
  }
}

// Setting off late ruins a winning walk, and leaves burns wherever the bursts find her.
test "on any screen, it's plain on the log's chart too" {
  set_time_limit(2m)
  (shift, delay) = (each(Shift.all), each(0, 300, 600))
  var book = Logbook(shift.mission())
  for (tick, order) in clean_run(shift) {
    while book.walk.tick() < tick + delay and book.walk.ending() is none { book.advance() }
    if book.walk.ending() is none { _ = book.obey(order) }
  }

  for canvas in canvases {
    named =
      laid_out(book.walk, trail.taken_by(book), canvas.sight(), words => size_on(canvas, words))
    expect_plain_names(named, canvas)
  }
}
