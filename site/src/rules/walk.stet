// One spacewalk, a tick at a time: her dose, her repairs and how it ends.
import ./astronaut { Astronaut, Order, Refusal, is_equal_and_opposite, shoved_tank }
import ./forecast { Forecast, Outlook }
import ./holds { Hold }
import ./vector { Vector }
import ./world { World }

// In microsieverts.
pub const dose_limit = 100_000

// She's lost once she's this many meters from the hub and drifting outward.
pub const edge = 40.0

pub data Repair { name: Text, rung: Int, ticks: Int }

// A quick walk takes fewer ticks than `par`.
pub data Mission { start: World, forecast: Forecast, airlock: Int, repairs: List<Repair>, par: Int }
  where start.tick == 0

// Her air lasts for one turn of the station.
pub fn Mission.air(self) -> Int { @start.station.ticks_per_turn }

pub type Ending = home | overdosed | lost | out_of_air

// A site is somewhere that she has to get to: the airlock, or a repair. A place is any point.
pub data Site {
  name: Text,
  hold: Hold,
  place: Vector,
  status: Status,
  // Which of the mission's repairs it is. It's none for the airlock.
  repair: Int? = none,
}

// A repair is due until it's fixed, and the airlock is shut until they all are.
pub type Status = shut | due | fixed

pub type Walk {
  pub readonly mission: Frozen<Mission>,
  pub readonly world: World,
  pub readonly her: Astronaut,
  pub readonly dose: Int = 0,
  // The ticks of work that each of the mission's repairs still needs.
  pub readonly work_left: List<Int>,
}

pub fn Walk.new(mission: Mission) -> Walk {
  Walk {
    mission: Frozen.of(mission),
    world: mission.start,
    her: Astronaut(mission.start, :rung(mission.airlock)),
    work_left: mission.repairs.map(repair => repair.ticks),
  }
}

pub fn Walk.tick(self) -> Int { @world.tick }
pub fn Walk.outlook(self) -> Outlook { @mission.forecast.outlook(@tick()) }
pub fn Walk.is_repaired(self) -> Bool { @work_left.all(left => left == 0) }

// Where she is, on board.
pub fn Walk.her_place(self) -> Vector { @world.on_board(@her.body.position) }

// The airlock, and then each repair.
pub fn Walk.sites(self) -> List<Site> {
  rungs = @world.station.rungs
  airlock = Site {
    name: "Airlock",
    hold: :rung(@mission.airlock),
    place: rungs[@mission.airlock],
    status: if @is_repaired() { :due } else { :shut },
  }

  var found: List<Site> = [airlock]
  for index, repair in @mission.repairs {
    found.push(Site {
      name: repair.name,
      hold: :rung(repair.rung),
      place: rungs[repair.rung],
      status: if @work_left[index] > 0 { :due } else { :fixed },
      repair: index,
    })
  }

  found
}

// Where she has to go next: to an unfinished repair, or else home.
pub fn Walk.sites_due(self) -> List<Site> { @sites().filter(site => site.status == :due) }

// The hold that someone means by pointing at a place on board. A site that's due is easier to hit.
pub fn Walk.hold_near(self, place: Vector) -> Hold? {
  due = @sites_due().map(site => site.hold)
  var nearest: Hold? = none, least_distance = 4.0
  for hold in holds.all(@world) {
    allowance = if due.has(hold) { 1.2 } else { 0.0 }
    distance = hold.place(@world).distance_to(place) - allowance
    if distance < least_distance { (nearest, least_distance) = (hold, distance) }
  }

  nearest
}

// What the sun gives her on this tick.
pub fn Walk.exposure(self) -> Int {
  burst = @mission.forecast.burst_at(@tick()) else return 0
  if @world.is_shaded(@her.body.position) { 0 } else { burst.class.dose_per_tick }
}

// She works at a repair by staying still on its rung.
pub fn Walk.repair_in_hand(self) -> Int? {
  for index, repair in @mission.repairs {
    if @her.rests_on(:rung(repair.rung)) and @work_left[index] > 0 { return index }
  }

  none
}

pub fn Walk.ending(self) -> Ending? {
  claim if @dose >= dose_limit { result == :overdosed }
  claim if result == :home {
    @her.grip == :rung(@mission.airlock) and every left in @work_left { left == 0 }
  }

  // She's never lost while she has hold of something, or while she's inside the dial.
  claim if result == :lost { @her.grip is none and @her.body.position.length() > edge }

  // Her air lasts for one turn of the station, and no walk outlasts it.
  spec turn = @mission.start.station.ticks_per_turn
  claim if @tick() < turn { result != :out_of_air } else { result is not none }

  if @dose >= dose_limit { return :overdosed }
  if @is_repaired() and @her.rests_on(:rung(@mission.airlock)) { return :home }
  is_leaving = @her.grip is none and @her.body.position.dot(@her.body.velocity()) > 0.0
  if is_leaving and @her.body.position.length() > edge { return :lost }
  if @tick() >= @mission.air() { :out_of_air } else { none }
}

pub fn Walk.obey(edit self, order: Order) -> Refusal? {
  claim identical(self, Walk { ..old self, her: @her })

  // An order changes only what she means to do.
  claim identical(@her, Astronaut {
    ..old @her,
    route: @her.route,
    planned_kick: @her.planned_kick,
  })

  @her.obey(@world, order)
}

// The walk as it would be after an order.
pub fn Walk.ordered(take self, order: Order) -> Walk {
  _ = @obey(order)
  self
}

spec fn Walk.is_behind_water(self) -> Bool { @world.is_behind_a_bladder(@her.body.position) }

pub fn Walk.advance(edit self) {
  claim @tick() == old @tick() + 1 and identical(@mission, old @mission)

  // Beyond what its tether and its bumps do, a tank is only pushed by her kick or her landing. What
  // it loses then is just what she gains.
  spec left_alone = (old @world).left_alone()
  claim is_equal_and_opposite(old @her, @her, left_alone, @world)
  claim @world.is_untouched_but_for(shoved_tank(old @her, @her), left_alone)

  // She has no thrusters.
  claim if old @her.grip is none and @her.held_tank() is none {
    @her.body.momentum == old @her.body.momentum
  }

  // Her dose rises at the burst's rate if the line from her to the sun is open, and else stays.
  claim @dose - old @dose == match @mission.forecast.burst_at(@tick()) {
    some(burst) if not @is_behind_water() => burst.class.dose_per_tick
    else => 0
  }

  // She's never harmed while the countdown is still running, or after the all clear.
  claim if old @outlook() is :coming(burst) and @tick() < burst.start { @dose == old @dose }
  claim if old @outlook() is :clear { @dose == old @dose }

  // Nor is she spared when the countdown runs out.
  claim if old @outlook() is :coming(burst) and @tick() == burst.start {
    @is_behind_water() or @dose > old @dose
  }

  @world.advance()
  @her.advance(edit @world)
  @dose += @exposure()
  if @repair_in_hand() is some(index) { @work_left[index] -= 1 }
}

// The walk as it will be a tick later.
pub fn Walk.advanced(take self) -> Walk {
  @advance()
  self
}

// Whether the walk turns into `later` with no more orders.
pub fn Walk.leads_to(self, later: Walk) -> Bool {
  var played = copy self
  while played.tick() < later.tick() { played.advance() }
  played == later
}
