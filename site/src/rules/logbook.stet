// A walk together with its record: where she was on every tick, and what happened along the way.
import ./astronaut { Order, Refusal, is_equal_and_opposite }
import ./body { Push, has_gained }
import ./forecast { Burst }
import ./vector { Vector }
import ./walk { Ending, Mission, Walk }

const ticks_per_snapshot = 15

// Where she was on board, and the dose that she took there in one tick.
pub data Mark { position: Vector, dose: Int }

// In a kick, `push` is the momentum that she gained, and `recoil` is what the tank gained.
pub type Event =
  | kicked(tank: Int, push: Push, recoil: Push)
  | caught(tank: Int?)
  | burst_began(Burst)
  | repaired(Int)
  | ended(Ending)

spec fn Event.is_balanced(self) -> Bool {
  if self is :kicked(_, push, recoil) { push.x == -recoil.x and push.y == -recoil.y } else { true }
}

pub data Entry { tick: Int, event: Event }

pub type Logbook {
  pub readonly walk: Walk,
  pub readonly marks: List<Mark>,
  pub readonly entries: List<Entry> = [],
  // The walk as it was at regular times, for the replay.
  pub readonly snapshots: List<Walk> = [],
}
  // The path accounts for all of her dose.
  claim @marks.sum(mark => mark.dose) == @walk.dose
  // It has a mark for every tick, so a tick's number finds its mark.
  claim @marks.size == @walk.tick() + 1
  // Each kick's two pushes, which are measured separately, cancel.
  claim every entry in @entries { entry.event.is_balanced() }

pub fn Logbook.new(mission: Mission) -> Logbook {
  start = Walk(mission)
  Logbook { marks: [Mark { position: start.her_place(), dose: 0 }], walk: start }
}

pub fn Logbook.obey(edit self, order: Order) -> Refusal? {
  claim identical(self, Logbook { ..old self, walk: (old @walk).ordered(order) })

  @walk.obey(order)
}

pub fn Logbook.advance(edit self) {
  // The page plays through here, so the walk's own claims only cover it if this is all it does.
  claim if old @walk.ending() is none { identical(@walk, (old @walk).advanced()) }

  // Each tick adds one mark, which has her place and whatever her dose rose by.
  claim if old @walk.ending() is none {
    mark = Mark { position: @walk.her_place(), dose: @walk.dose - old @walk.dose }
    identical(@marks, old @marks + [mark])
  } else {
    identical(self, old self)
  }

  // Entries are only ever added, under the tick on which they happened.
  spec earlier = old @entries.size
  claim earlier <= @entries.size and @entries[..earlier] == old @entries
  claim every entry in @entries[earlier..] { entry.tick == @walk.tick() }
  claim if old @walk.ending() is none {
    added = @entries[earlier..].map(entry => entry.event)
    reports_any_kick(added, old @walk, @walk) and reports_any_burst(added, old @walk)
  }

  // A kick that she's scrambling to make stays that way until it's logged.
  claim @kicks_begun() == old @kicks_begun()

  if @walk.ending() is not none { return }
  was = @walk
  @walk.advance()
  @marks.push(Mark { position: @walk.her_place(), dose: @walk.dose - was.dose })
  @entries += events_between(was, @walk).map(event => Entry { tick: @walk.tick(), event })
  if was.tick() % ticks_per_snapshot == 0 { @snapshots.push(was) }
}

// Whether a tick's events have one kick if she let go and else none, with the push that its tank
// got.
spec fn reports_any_kick(events: [Event], was: Walk, now: Walk) -> Bool {
  has_let_go = was.her.held_tank() is not none and now.her.grip is none
  events.count(event => event is :kicked(_, _, _)) == (if has_let_go { 1 } else { 0 })
    and every event in events {
      if event is :kicked(tank, _, recoil) {
        (unkicked, kicked) = (was.world.left_alone().tanks, now.world.tanks)
        tank == was.her.held_tank()
          and 0 <= tank < min(unkicked.size, kicked.size)
          and has_gained(unkicked[tank].body, kicked[tank].body, recoil.x, recoil.y)
      }
    }
}

// Whether the events of the tick after `was` have a burst just if its countdown has run out.
spec fn reports_any_burst(events: [Event], was: Walk) -> Bool {
  every burst: Burst {
    events.has(:burst_began(burst))
      == (was.outlook() == :coming(burst) and burst.start == was.tick() + 1)
  }
}

fn events_between(was: Walk, now: Walk) -> List<Event> {
  proved require now.tick() == was.tick() + 1 and identical(now.mission, was.mission)
  proved require is_equal_and_opposite(was.her, now.her, was.world.left_alone(), now.world)
  claim reports_any_kick(result, was, now)
  claim reports_any_burst(result, was)
  claim every event in result { event.is_balanced() }

  var events = List<Event>()
  if was.outlook() is :coming(_) and now.outlook() is :raging(burst) {
    events.push(:burst_began(burst))
  }

  if now.her.grip is none and was.her.held_tank() is some(tank) {
    events.push(measured_kick(was, now, tank))
  }

  if was.her.grip is none and now.her.grip is not none { events.push(:caught(now.her.held_tank())) }
  for index, left in now.work_left {
    invariant reports_any_kick(events, was, now) and reports_any_burst(events, was)

    if left == 0 and was.work_left[index] > 0 { events.push(:repaired(index)) }
  }

  if now.ending() is some(ending) { events.push(:ended(ending)) }
  events
}

// A kick is measured against how the tank would have moved without it, and she with the tank. That
// leaves out whatever its tether or a bump did on the same tick.
fn measured_kick(was: Walk, now: Walk, tank: Int) -> Event {
  (unkicked, kicked) = (was.world.left_alone().tanks[tank].body, now.world.tanks[tank].body)
  riding = Push.of(unkicked.velocity_at(now.her.body.position) * was.her.body.mass)
  :kicked(tank, now.her.body.momentum.minus(riding), kicked.momentum.minus(unkicked.momentum))
}

// What she has taken from a burst so far.
pub fn Logbook.dose_from(self, burst: Burst) -> Int {
  @marks[min(burst.start, @marks.size)..min(burst.end, @marks.size)].sum(mark => mark.dose)
}

pub fn Logbook.kicks_made(self) -> Int { @entries.count(entry => entry.event is :kicked(_, _, _)) }

// The kicks that she has made, and any that she's still scrambling to make.
pub fn Logbook.kicks_begun(self) -> Int {
  @kicks_made() + (if @walk.her.planned_kick is none { 0 } else { 1 })
}

pub fn Logbook.kicks_by(self, tick: Int) -> Int {
  @entries.count(entry => entry.tick <= tick and entry.event is :kicked(_, _, _))
}
