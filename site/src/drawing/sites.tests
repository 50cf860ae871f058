import ../rules/clean_runs { clean_run }
import ../rules/holds
import ../rules/logbook { Logbook }
import ../rules/lookahead
import ../rules/missions { Shift }
import ./camera { Camera }
import ./dial
import ./guides
import ./layout { Font, canvases, distance_from, size_on }
import ./trail

fn laid_out_in_play(walk: Walk, canvas: Camera, font: Font = :wide) -> List<(Site, Label)> {
  flight = lookahead.flight(walk)
  taken = guides.taken_by(walk, flight, canvas.sight(), words => size_on(canvas, words, font))
  laid_out(walk, taken, canvas.sight(), words => size_on(canvas, words, font))
}

// A diamond, which is the widest mark, reaches 1.3 m from its hold.
fn expect_clear_of_marks(named: [(Site, Label)], walk: Walk) {
  places = holds.all(walk.world).map(hold => hold.place(walk.world))
  foot = lookahead.flight(walk)?.path.last()
  for (_, label) in named {
    expect places.all(place => distance_from(label.room, place) > 1.3)
    expect dial.burst_near(walk, label.room.center) is none
    if foot is some(at) {
      flag = [at, at + Vector(0.0, -4.0), at + Vector(2.8, -3.0)]
      expect flag.all(corner => distance_from(label.room, corner) > 0.2)
    }
  }
}

test "Scrubber is nearest to its own repair, in The Big One in a window of 667 by 331" {
  (walk, canvas) = (Walk(Shift.big_one.mission()), Camera { width: 379.0, height: 267.0 })
  (site, label) = laid_out_in_play(walk, canvas)[1]
  nearest = walk.sites().min_by(other => other.place.distance_to(label.room.center))
  expect site.name == "Scrubber" and nearest?.name == "Scrubber"
}

// A name with no line has to be near its site, and nearest to it by its middle and by its edge. A
// line has to be long enough to see, and to touch no other name or site.
fn expect_plain_names(named: [(Site, Label)], canvas: Camera) {
  for (site, label) in named {
    room = label.room
    expect 2.0 * room.center.x.abs() + room.size.x <= canvas.sight().x
    expect 2.0 * room.center.y.abs() + room.size.y <= canvas.sight().y
    line = room.edge_toward(site.place) - site.place
    expect if label.is_joined { line.length() > 5.0 } else { distance_from(room, site.place) < 9.0 }
    for (other, its) in named {
      if other == site { continue }
      if label.is_joined {
        points = List.filled_by(21, step => site.place + line * (F64(step) / 20.0))
        expect points.all(
          at => distance_from(its.room, at) > 0.0 and at.distance_to(other.place) > 3.0
        )
      } else {
        expect room.center.distance_to(site.place) < room.center.distance_to(other.place)
        expect distance_from(room, site.place) < distance_from(room, other.place)
      }
    }
  }
}

// A winning walk, on every so many ticks up to its last order.
fn moments_of(shift: Shift, ticks_apart: Int) -> List<Walk> {
  var walk = Walk(shift.mission()), moments = List<Walk>()
  for (tick, order) in clean_run(shift) {
    while walk.tick() < tick {
      if walk.tick() % ticks_apart == 0 { moments.push(walk) }
      walk.advance()
    }

    expect walk.obey(order) is none
  }

  moments
}

// These square canvases are those of a desktop, a phone and a small phone. On that last one, a wide
// font can leave a name no room beside its site, and the next test covers that.
test "all through a winning walk, each name is near its site and clear of every mark" {
  set_time_limit(2m)
  side = each(720.0, 385.7, 294.5)
  canvas = Camera { width: side, height: side }
  for walk in moments_of(each(Shift.all), 30) {
    named = laid_out_in_play(walk, canvas, font: :narrow)
    expect_clear_of_marks(named, walk)
    expect_plain_names(named, canvas)
    for (site, label) in named { expect distance_from(label.room, site.place) < 9.0 }
  }
}

test "on any screen, all through a winning walk, it's plain which site each name belongs to" {
  set_time_limit(2m)
  for walk in moments_of(each(Shift.all), 120) {
    for canvas in canvases {
      named = laid_out_in_play(walk, canvas)
      expect_clear_of_marks(named, walk)
      expect_plain_names(named, canvas)
    }
  }
}

// Setting off late ruins a winning walk, and leaves burns wherever the bursts find her.
test "on any screen, it's plain on the log's chart too" {
  set_time_limit(2m)
  (shift, delay) = (each(Shift.all), each(0, 300, 600))
  var book = Logbook(shift.mission())
  for (tick, order) in clean_run(shift) {
    while book.walk.tick() < tick + delay and book.walk.ending() is none { book.advance() }
    if book.walk.ending() is none { _ = book.obey(order) }
  }

  for canvas in canvases {
    named =
      laid_out(book.walk, trail.taken_by(book), canvas.sight(), words => size_on(canvas, words))
    expect_plain_names(named, canvas)
  }
}
