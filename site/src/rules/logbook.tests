import ./fixtures { practice }

fn Logbook.run(edit self, count: Int) {
  for _ in 0..count { @advance() }
}

test "the path is marked just where she was exposed" {
  var book = Logbook(practice())
  book.run(64)
  expect book.obey(:crawl(:rung(5))) is none
  book.run(236)
  expect book.marks.size == 301
  for tick, mark in book.marks {
    expect mark.dose == if 100 <= tick < 130 { 150 } else { 0 }
  }

  // She had just reached the second rung when the burst began.
  expect book.marks[100].position.distance_to(Vector(2.0, 0.0)) < 0.01
  expect book.walk.mission.forecast.bursts.map(burst => book.dose_from(burst)) == [4500, 0]
}

test "a whole walk is written up once, and nothing is added after it ends" {
  var book = Logbook(practice(0.0))
  orders: List<Order> = [
    :crawl(:handle(0, 1)), :kick(Vector(0.0, -3.0)), :crawl(:rung(2)), :crawl(:rung(0)),
  ]
  for order in orders {
    expect book.obey(order) is none
    book.run(400)
  }

  bursts = book.walk.mission.forecast.bursts
  expected: List<Event> = [
    :burst_began(bursts[0]),
    :kicked(0, 3.0, 1.0),
    :caught(none),
    :burst_began(bursts[1]),
    :repaired(0),
    :ended(:home),
  ]
  expect book.entries.map(entry => entry.event) == expected
  expect book.entries[0].tick == 100 and book.entries[3].tick == 600
  expect book.walk.tick() == 1271
}
