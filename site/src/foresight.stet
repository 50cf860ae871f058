// What the page foretells. Her flight and the present or next burst are found at once. The whole
// storm is left to a worker, so that aiming and play never wait for it.
import worker
import ./aim
import ./game
import ./rules/briefing { Report }
import ./rules/forecast { Burst }
import ./rules/lookahead
import ./rules/storm { Storm, foretell }
import ./rules/walk { Walk }

// Looking ahead is too slow to do on every frame, so it's done from two earlier copies of the walk.
// The storm's is from her latest order, or from when the walk was taken up, since what's foretold
// from there stays true as the clock runs.
var storm_origin = game.walk

// Her flight and the shelter go by this one, which also moves up as a burst begins or ends, and as
// she passes into or out of its shade.
var shelter_origin = game.walk

// Whatever the player has done, both lead to the present walk, and the shelter is for its burst.
tested claim @storm_origin.leads_to(@shelter_origin)

tested claim @shelter_origin.leads_to(game.walk)
  and @shelter_origin.outlook() == game.walk.outlook()

// She has taken an order, or this is another walk, so nothing that was foretold still holds.
pub fn look_afresh() {
  @storm_origin = game.walk
  @shelter_origin = game.walk
}

// Time has passed, with no orders.
pub fn keep_up() {
  if game.walk.outlook() != @shelter_origin.outlook()
      or game.walk.exposure() != @shelter_origin.exposure() {
    @shelter_origin = game.walk
  }
}

pub live flight = lookahead.flight(aim.kicked_walk else @shelter_origin)
live unaimed_shelter = lookahead.shelter(@shelter_origin)

pub live shelter = if aim.kicked_walk is some(aimed) {
  lookahead.shelter(aimed)
} else {
  @unaimed_shelter
}

// During a burst, the green holds are the ones that looking ahead from this very tick would find.
tested claim if not aim.is_raised and game.walk.outlook() is :raging(_) {
  now = game.walk.tick()
  @shelter?.safe_holds(now) == lookahead.shelter(game.walk)?.safe_holds(now)
}

// A storm is only ever found by the walk that it was foretold from, so an old one can't show.
var storms = List<Storm>()

live unaimed_storm = storm_from(@storm_origin)
live storm = if aim.kicked_walk is some(aimed) { storm_from(aimed) } else { @unaimed_storm }

// The walk to foretell from next. An aim needs both storms, to compare them.
live wanted: Walk? = if @unaimed_storm is none {
  @storm_origin
} else if @storm is none {
  aim.kicked_walk
} else {
  none
}

pub live finish = @storm?.finish

// There's one for each of the mission's bursts.
pub live reports = game.walk.mission.forecast.bursts.map(burst => report_on(burst))

// The picture shows the picked burst, or else the present or next one.
pub live pictured: Report? = if game.picked is some(burst) {
  report_on(burst)
} else {
  @shelter.map(next => report_on(next.burst))
}

fn report_on(burst: Burst) -> Report {
  unaimed = briefing.report(burst, game.book, @shelter_origin, @unaimed_shelter, @unaimed_storm)
  aimed = aim.kicked_walk else return unaimed
  briefing.report(burst, game.book, aimed, @shelter, @storm).against(unaimed)
}

fn storm_from(origin: Walk) -> Storm? { @storms.first_where(it => it.origin == origin) }

// A job that's out of date is left to finish, since stopping it would cost a new worker. So none is
// begun while the aim is still moving.
task foretell_storms {
  loop {
    await until @wanted is not none
    origin = @wanted else continue
    await sleep(40ms)
    if origin != @wanted { continue }

    // If the worker can't be loaded, the page does the job itself.
    found = await worker.run(() => foretell(origin)) else foretell(origin)
    @storms.retain(it => it.origin == @storm_origin)
    @storms.push(found)
  }
}
