import ./astronaut { Order }
import ./clean_runs { clean_run }
import ./fixtures { played_to, practice }
import ./forecast { Class, Forecast }
import ./missions { Shift }
import ./walk { Mission }

fn ordered(take walk: Walk, order: Order) -> Walk {
  expect walk.obey(order) is none
  walk
}

fn on_the_tank() -> Walk {
  played_to(ordered(Walk(practice()), :crawl(:handle(0, 1))), 400)
}

test "there's no flight until a kick is ordered" { expect flight(on_the_tank()) is none }

test "a flight ends on the rung that she'll catch" {
  planned = flight(ordered(on_the_tank(), :kick(Vector(0.0, -3.0)))) else panic("no flight")
  expect planned.landing == :catches(:rung(5))
  expect planned.path[planned.path.size - 1].distance_to(Vector(10.0, 1.6)) < 0.06
}

test "a flight at nothing is known to lose her" {
  expect flight(ordered(on_the_tank(), :kick(Vector(6.0, 0.0))))?.landing == :never_lands(:lost)
}

test "each flight of a real mission goes just as was foreseen" {
  shift = each(Shift.all)
  var played = Walk(shift.mission())
  for (tick, order) in clean_run(shift) {
    played = ordered(played_to(played, tick), order)
    if order is :crawl(_) { continue }
    foreseen = flight(played) else panic("no flight")
    var flying = copy played
    for place in foreseen.path[1..] {
      flying.advance()
      expect flying.her_place() == place
    }

    expect foreseen.start == tick
      and flying.her.grip.map(hold => Landing.catches(hold)) == foreseen.landing
  }
}

test "a burst's shelter and dose are known before it comes" {
  open = shelter(Walk(practice())) else panic("no burst")
  expect open.dose == 4500 and open.world.tick == 100 and not open.safe_holds(0).has(:rung(0))

  // The far end of a tank is behind its own water, and the near end isn't.
  expect open.safe_holds(0).has(:handle(0, 4)) and not open.safe_holds(0).has(:handle(0, 10))

  shaded = shelter(Walk(practice(0.0))) else panic("no burst")
  expect shaded.dose == 0 and shaded.safe_holds(0).has(:rung(0))
}

test "during a burst only the rest of it counts, and after the last there's nothing to find" {
  expect shelter(played_to(Walk(practice()), 119))?.dose == 1500
  expect shelter(played_to(Walk(practice(0.0)), 1200)) is none
}

test "even on a burst's last tick, a hold that's in the sun isn't safe" {
  last = shelter(played_to(Walk(practice()), 129)) else panic("no burst")
  expect last.dose == 0 and last.safe_holds(129).has(:handle(0, 4))
  expect not last.safe_holds(129).has(:rung(0))
}

test "a burst can't reach her if she'll be inside by then" {
  repaired = played_to(ordered(Walk(practice()), :crawl(:rung(2))), 200)
  expect shelter(repaired)?.fate(none) == :fails_by(:overdosed)

  // She has had 4.5 mSv already, and the rest of this burst's 150 would come after her walk ended.
  expect shelter(repaired)?.dose == 95_500
  expect shelter(ordered(repaired, :crawl(:rung(0))))?.fate(none) == :unharmed
}

test "after any kick on a real station, the burst goes just as was foreseen" (
  shift: Shift,
  x: i8,
  y: i8,
) {
  on_tank = played_to(ordered(Walk(shift.mission()), :crawl(:handle(0, 1))), 420)
  var played = ordered(on_tank, :kick(Vector(F64(x), F64(y)) / 20.0))
  foreseen = shelter(played) else panic("no burst")
  expect played_to(played, foreseen.burst.end).dose == foreseen.dose

  played = played_to(played, foreseen.burst.start, past_its_end: true)
  expect played.world.tanks == foreseen.world.tanks

  var always_shaded = holds.all(played.world)
  while played.tick() < foreseen.burst.end {
    always_shaded.retain(hold => played.world.is_shaded(hold.position(played.world)))
    played.advance()
  }

  expect always_shaded == foreseen.safe_holds(420)
}

// Plays on until the walk ends, or else until the burst is over and any flight is too.
fn real_fate(take walk: Walk, burst: Burst) -> Fate {
  var dose = 0
  loop {
    if walk.ending() is some(ending) { return :fails_by(ending) }
    has_landed = walk.her.grip is not none and walk.her.planned_kick is none
    if has_landed and walk.tick() + 1 >= burst.end { break }
    earlier_dose = walk.dose
    walk.advance()
    if walk.tick() < burst.end { dose += walk.dose - earlier_dose }
  }

  if dose == 0 { :unharmed } else { :takes(dose) }
}

// The first burst may be harmless or deadly, and the second is deadly. Her air may run out too.
test "whatever the storm and the kick, the fate that's foretold is the one that she meets" (
  shift: Shift,
  kick: (i8, i8)?,
  air_left: u8,
  lull: u8,
  length: u8,
  class: Class,
) {
  plain = shift.mission()
  now = plain.air() - 1 - 10 * Int(air_left)
  start = now + 1 + Int(lull)
  first = Burst { start, end: start + 1 + 4 * Int(length), class }
  second = Burst { start: first.end + 60, end: first.end + 900, class: :extreme }
  stormy = Mission { ..plain, forecast: Forecast { bursts: [first, second] } }

  var played = played_to(ordered(Walk(stormy), :crawl(:handle(0, 1))), now)
  if kick is some((x, y)) {
    played = ordered(played, :kick(Vector(F64(x), F64(y)) / 20.0))
  }

  expect shelter(played)?.fate(flight(played)) == real_fate(played, first)
}
