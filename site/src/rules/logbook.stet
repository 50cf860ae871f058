// A walk together with its record: where she was on every tick, and what happened along the way.
import ./astronaut { Order, Refusal }
import ./forecast { Burst }
import ./vector { Vector }
import ./walk { Ending, Mission, Walk }

const ticks_per_snapshot = 15

// Where she was on board, and the dose that she took there in one tick.
pub data Mark { position: Vector, dose: Int }

pub type Event =
  | kicked(tank: Int, speed: F64, recoil: F64)
  | caught(tank: Int?)
  | burst_began(Burst)
  | repaired(Int)
  | ended(Ending)

pub data Entry { tick: Int, event: Event }

pub type Logbook {
  pub readonly walk: Walk,
  pub readonly marks: List<Mark>,
  pub readonly entries: List<Entry> = [],
  // The walk as it was at regular times, for the replay.
  pub readonly snapshots: List<Walk> = [],
}
  // The path accounts for all of her dose.
  claim @marks.sum(mark => mark.dose) == @walk.dose

pub fn Logbook.new(mission: Mission) -> Logbook {
  start = Walk(mission)
  Logbook { marks: [Mark { position: start.her_place(), dose: 0 }], walk: start }
}

pub fn Logbook.obey(edit self, order: Order) -> Refusal? { @walk.obey(order) }

pub fn Logbook.advance(edit self) {
  // Each tick adds one mark, which has her place and whatever her dose rose by.
  claim if old @walk.ending() is none {
    mark = Mark { position: @walk.her_place(), dose: @walk.dose - old @walk.dose }
    identical(@marks, old @marks + [mark])
  } else {
    identical(self, old self)
  }

  if @walk.ending() is not none { return }
  was = @walk
  @walk.advance()
  @marks.push(Mark { position: @walk.her_place(), dose: @walk.dose - was.dose })
  @entries += events_between(was, @walk).map(event => Entry { tick: @walk.tick(), event })
  if was.tick() % ticks_per_snapshot == 0 { @snapshots.push(was) }
}

fn events_between(was: Walk, now: Walk) -> List<Event> {
  var events = List<Event>()
  if was.outlook() is :coming(_) and now.outlook() is :raging(burst) {
    events.push(:burst_began(burst))
  }

  if now.her.grip is none
      and was.her.held_tank() is some(tank)
      and was.her.planned_kick is some(kick) {
    mass_ratio = was.her.body.mass / was.world.tanks[tank].body.mass
    events.push(:kicked(tank, kick.length(), kick.length() * mass_ratio))
  }

  if was.her.grip is none and now.her.grip is not none { events.push(:caught(now.her.held_tank())) }
  for index, left in now.work_left {
    if left == 0 and was.work_left[index] > 0 { events.push(:repaired(index)) }
  }

  if now.ending() is some(ending) { events.push(:ended(ending)) }
  events
}

// What she has taken from a burst so far.
pub fn Logbook.dose_from(self, burst: Burst) -> Int {
  @marks[min(burst.start, @marks.size)..min(burst.end, @marks.size)].sum(mark => mark.dose)
}

pub fn Logbook.kicks_by(self, tick: Int) -> Int {
  @entries.count(entry => entry.tick <= tick and entry.event is :kicked(_, _, _))
}
