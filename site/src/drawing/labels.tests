import ../rules/clean_runs { clean_run }
import ../rules/holds
import ../rules/missions { Shift }
import ./camera { Camera }
import ./layout { Guess, canvases, distance_from }

test "an arc's number is clear of its letter, in The Big One in a window of 568 by 270" {
  walk = Walk(Shift.big_one.mission())
  for burst in walk.mission.forecast.bursts {
    tag = tag_of(Guess { canvas: Camera { width: 280.0, height: 206.0 } }, walk, burst)
    expect not tag.number.overlaps(tag.letter)
  }
}

test "on any screen, every number and letter is in sight, covers no other, and picks its burst" {
  (walk, canvas) = (Walk(each(Shift.all).mission()), each(canvases))
  var seen = List<Patch>()
  for burst in walk.mission.forecast.bursts {
    tag = tag_of(Guess { canvas }, walk, burst)
    for room in [tag.letter, tag.number] {
      expect seen.all(other => not other.overlaps(room))
      expect dial.burst_near(walk, room.center) == burst

      // The ink is at most 11 pixels across, of the 14 that it has with its outline.
      reach = Vector(room.center.x.abs(), room.center.y.abs()) + room.size * (5.5 / 14.0)
      expect max(reach.x, reach.y) <= 45.0
      seen.push(room)
    }
  }
}

test "on any screen, the picked burst's caption is in sight and covers no arc, number or letter" {
  (walk, canvas) = (Walk(each(Shift.all).mission()), each(canvases))
  rooms = in_play(Guess { canvas }, walk, none)
  room = rooms.caption else panic("the caption has no room")
  expect taken_by_arcs(walk, rooms.tags).all(arc => not arc.overlaps(room))
  expect 2.0 * room.center.x.abs() + room.size.x < canvas.sight().x + 0.01
  expect 2.0 * room.center.y.abs() + room.size.y < canvas.sight().y + 0.01
}

fn names_in_play(guess: Guess, walk: Walk) -> List<(Site, Label)> {
  in_play(guess, walk, lookahead.flight(walk)).names
}

// A diamond, which is the widest mark, reaches 1.3 m from its hold.
fn expect_clear_of_marks(named: [(Site, Label)], walk: Walk) {
  places = holds.all(walk.world).map(hold => hold.place(walk.world))
  foot = lookahead.flight(walk)?.path.last()
  for (_, label) in named {
    expect places.all(place => distance_from(label.room, place) > 1.3)
    expect dial.burst_near(walk, label.room.center) is none
    if foot is some(at) {
      flag = [at, at + Vector(0.0, -4.0), at + Vector(2.8, -3.0)]
      expect flag.all(corner => distance_from(label.room, corner) > 0.2)
    }
  }
}

test "Scrubber is nearest to its own repair, in The Big One in a window of 667 by 331" {
  (walk, canvas) = (Walk(Shift.big_one.mission()), Camera { width: 379.0, height: 267.0 })
  (site, label) = names_in_play(Guess { canvas }, walk)[1]
  nearest = walk.sites().min_by(other => other.place.distance_to(label.room.center))
  expect site.name == "Scrubber" and nearest?.name == "Scrubber"
}

// A name with no line has to be near its site, and nearest to it by its middle and by its edge. A
// line has to be long enough to see, and to touch no other name or site.
fn expect_plain_names(named: [(Site, Label)], canvas: Camera) {
  for (site, label) in named {
    room = label.room
    expect 2.0 * room.center.x.abs() + room.size.x <= canvas.sight().x
    expect 2.0 * room.center.y.abs() + room.size.y <= canvas.sight().y
    line = room.edge_toward(site.place) - site.place
    expect if label.is_joined { line.length() > 5.0 } else { distance_from(room, site.place) < 9.0 }
    for (other, its) in named {
      if other == site { continue }
      if label.is_joined {
        points = List.filled_by(21, step => site.place + line * (F64(step) / 20.0))
        expect points.all(
          at => distance_from(its.room, at) > 0.0 and at.distance_to(other.place) > 3.0
        )
      } else {
        expect room.center.distance_to(site.place) < room.center.distance_to(other.place)
        expect distance_from(room, site.place) < distance_from(room, other.place)
      }
    }
  }
}

// A winning walk, on every so many ticks up to its last order.
fn moments_of(shift: Shift, ticks_apart: Int) -> List<Walk> {
  var walk = Walk(shift.mission()), moments = List<Walk>()
  for (tick, order) in clean_run(shift) {
    while walk.tick() < tick {
      if walk.tick() % ticks_apart == 0 { moments.push(walk) }
      walk.advance()
    }

    expect walk.obey(order) is none
  }

  moments
}

// These square canvases are those of a desktop, a phone and a small phone. On that last one, a wide
// font can leave a name no room beside its site, and the next test covers that.
test "all through a winning walk, each name is near its site and clear of every mark" {
  set_time_limit(2m)
  side = each(720.0, 385.7, 294.5)
  canvas = Camera { width: side, height: side }
  for walk in moments_of(each(Shift.all), 30) {
    named = names_in_play(Guess { canvas, font: :narrow }, walk)
    expect_clear_of_marks(named, walk)
    expect_plain_names(named, canvas)
    for (site, label) in named { expect distance_from(label.room, site.place) < 9.0 }
  }
}

test "on any screen, all through a winning walk, it's plain which site each name belongs to" {
  set_time_limit(2m)
  for walk in moments_of(each(Shift.all), 120) {
    for canvas in canvases {
      named = names_in_play(Guess { canvas }, walk)
      expect_clear_of_marks(named, walk)
      expect_plain_names(named, canvas)
    }
  }
}

// Setting off late ruins a winning walk, and leaves burns wherever the bursts find her.
test "on any screen, it's plain on the log's chart too" {
  set_time_limit(2m)
  (shift, delay) = (each(Shift.all), each(0, 300, 600))
  var book = Logbook(shift.mission())
  for (tick, order) in clean_run(shift) {
    while book.walk.tick() < tick + delay and book.walk.ending() is none { book.advance() }
    if book.walk.ending() is none { _ = book.obey(order) }
  }

  for canvas in canvases {
    named = on_chart(Guess { canvas }, book, book.walk).names
    expect_plain_names(named, canvas)
  }
}
