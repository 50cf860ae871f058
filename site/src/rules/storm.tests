import random
import ./clean_runs { clean_run }
import ./fixtures { clearance, practice }
import ./forecast { Forecast }
import ./logbook { Logbook }
import ./missions { Shift }
import ./vector { Vector }
import ./walk { Mission }

fn doses(storm: Storm) -> List<Int?> { storm.prospects.map(prospect => prospect.dose) }

test "no dose counts after the walk ends, and a later burst still has its shelter" {
  storm = foretell(Walk(Shift.big_one.mission()))
  expect doses(storm) == [23_550, 36_000, 40_500, none, none, none, none, none]
  expect storm.finish.ending == :overdosed and storm.finish.tick / 60 == 58
  expect storm.prospects[0].safe.size == 37 and storm.prospects[3].safe.size == 48
}

// She's in the open, and her air runs out on tick 50.
test "a burst counts if it begins on the walk's last tick, and not if it begins a tick later" {
  (start, dose) = each((49, some(200)), (50, some(100)), (51, none))
  forecast = Forecast { bursts: [Burst { start, end: 60, class: :common }] }
  brief = Mission { ..practice(), start: fixtures.world_with([], ticks_per_turn: 50), forecast }
  storm = foretell(Walk(brief))
  expect doses(storm) == [dose] and storm.finish == Finish { tick: 50, ending: :out_of_air }
}

// The log is kept until the walk ends. The shade is judged by the plain model, to 2 mm.
fn expect_to_come_true(take book: Logbook) {
  storm = foretell(book.walk)
  var played = copy book.walk
  expect storm.prospects.map(prospect => prospect.burst)
    == played.mission.forecast.bursts.filter(burst => burst.start > played.tick())

  while book.walk.ending() is none { book.advance() }
  expect storm.finish.tick == book.walk.tick() and storm.finish.ending == book.walk.ending()
  for prospect in storm.prospects {
    is_logged = book.entries.any(entry => entry.event == :burst_began(prospect.burst))
    expect prospect.dose == if is_logged { some(book.dose_from(prospect.burst)) } else { none }

    while played.tick() < prospect.burst.start { played.advance() }
    expect played.world == prospect.world
    every_hold = holds.all(played.world)
    var worst = List.filled(every_hold.size, -9.0)
    while played.tick() < prospect.burst.end {
      for i, hold in every_hold {
        if worst[i] > 0.002 { continue }
        worst[i] = max(worst[i], clearance(played.world.tanks, hold.position(played.world)))
      }

      played.advance()
    }

    for i, hold in every_hold {
      if worst[i].abs() > 0.002 { expect prospect.safe.has(hold) == (worst[i] < 0.0) }
    }
  }
}

test "after each order of a winning walk, the whole storm goes as was foretold" {
  set_time_limit(2m)
  shift = each(Shift.all)
  var book = Logbook(shift.mission())
  for (tick, order) in clean_run(shift) {
    while book.walk.tick() < tick { book.advance() }
    expect book.obey(order) is none
    expect_to_come_true(book)
  }

  expect foretell(book.walk).finish.ending == :home
}

// A storm takes a while to play, so just a few kicks are drawn. Most of them end badly.
test "after any kick at any time, the whole storm goes as was foretold" {
  set_time_limit(2m)
  shift = each(Shift.all)
  var dice = random.new(10 * Int(shift) + each(0..10)), book = Logbook(shift.mission())
  expect book.obey(:crawl(:handle(0, 1))) is none
  for _ in 0..420 + dice.below(2500) { book.advance() }
  expect book.obey(:kick(Vector.polar(6.0 * dice.float(), 6.3 * dice.float()))) is none
  expect_to_come_true(book)
}
