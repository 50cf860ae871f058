import ./clean_runs { clean_run }
import ./fixtures { practice }
import ./missions { Shift }

fn Logbook.run(edit self, count: Int) {
  for _ in 0..count { @advance() }
}

test "the path is marked just where she was exposed" {
  var book = Logbook(practice())
  book.run(64)
  expect book.obey(:crawl(:rung(5))) is none
  book.run(236)
  expect book.marks.size == 301
  for tick, mark in book.marks {
    expect mark.dose == if 100 <= tick < 130 { 150 } else { 0 }
  }

  // She had just reached the second rung when the burst began.
  expect book.marks[100].position.distance_to(Vector(2.0, 0.0)) < 0.01
  expect book.walk.mission.forecast.bursts.map(burst => book.dose_from(burst)) == [4500, 0]
}

test "the replay's snapshots agree with the path" {
  var book = Logbook(practice())
  expect book.obey(:crawl(:handle(0, 1))) is none
  book.run(300)
  expect book.snapshots.map(it => it.tick()) == List.filled_by(20, index => 15 * index)
  for snapshot in book.snapshots {
    expect snapshot.her_place() == book.marks[snapshot.tick()].position
    expect snapshot.dose == book.marks[..snapshot.tick() + 1].sum(mark => mark.dose)
  }
}

test "a whole walk is written up once, and nothing is added after it ends" {
  var book = Logbook(practice(0.0))
  orders: List<Order> = [
    :crawl(:handle(0, 1)), :kick(Vector(0.0, -3.0)), :crawl(:rung(2)), :crawl(:rung(0)),
  ]
  for order in orders {
    expect book.obey(order) is none
    book.run(400)
  }

  bursts = book.walk.mission.forecast.bursts
  expected: List<Event> = [
    :burst_began(bursts[0]),
    // That's 130 kg at 3 m/s, on a station that has turned by 2.5 millionths of a radian.
    :kicked(0, Push { x: -1, y: -390_000 }, Push { x: 1, y: 390_000 }),
    :caught(none),
    :burst_began(bursts[1]),
    :repaired(0),
    :ended(:home),
  ]
  expect book.entries.map(entry => entry.event) == expected
  expect book.entries[0].tick == 100 and book.entries[3].tick == 600
  expect book.walk.tick() == 1271
}

// Some of these kicks are made while a tether is pulling on the tank, which mustn't be counted in.
test "each kick of a real mission is logged with the push that was aimed" {
  shift = each(Shift.all)
  var book = Logbook(shift.mission()), aimed = List<F64>()
  for (tick, order) in clean_run(shift) {
    book.run(tick - book.walk.tick())

    // An order calls off a kick that she's still lining up.
    if book.walk.her.planned_kick is not none { _ = aimed.pop() }
    expect book.obey(order) is none
    if order is :kick(velocity) { aimed.push(130.0 * velocity.length().clamp(1.5, 6.0)) }
  }

  book.run(book.walk.mission.air())
  logged = book.entries.filter_map(entry => {
    if entry.event is :kicked(_, _, recoil) { some(recoil.newton_seconds().length()) } else { none }
  })

  expect logged.size == aimed.size
  for index, push in logged { expect (push - aimed[index]).abs() < 0.001 }
}
