// Foretells the whole storm, in a worker, so that aiming and play never wait for it.
import worker
import ./aim
import ./game
import ./rules/briefing { Report }
import ./rules/forecast { Burst }
import ./rules/storm { Storm, foretell }
import ./rules/walk { Walk }

// A storm is only ever found by the walk that it was foretold from, so an old one can't show.
var storms = List<Storm>()

live unaimed_storm = storm_from(game.course)
live storm = if aim.kicked_walk is some(aimed) { storm_from(aimed) } else { @unaimed_storm }

// The walk to foretell from next. An aim needs both storms, to compare them.
live wanted: Walk? = if @unaimed_storm is none {
  game.course
} else if @storm is none {
  aim.kicked_walk
} else {
  none
}

pub live finish = @storm?.finish

// There's one for each of the mission's bursts.
pub live reports = game.walk.mission.forecast.bursts.map(burst => report_on(burst))

// The picture shows the picked burst, or else the present or next one.
pub live pictured: Report? = if game.picked is some(burst) {
  report_on(burst)
} else {
  game.shelter.map(next => report_on(next.burst))
}

fn report_on(burst: Burst) -> Report {
  unaimed = briefing.report(burst, game.book, game.settled, game.unaimed_shelter, @unaimed_storm)
  aimed = aim.kicked_walk else return unaimed
  briefing.report(burst, game.book, aimed, game.shelter, @storm).against(unaimed)
}

fn storm_from(origin: Walk) -> Storm? { @storms.first_where(it => it.origin == origin) }

// A job that's out of date is left to finish, since stopping it would cost a new worker. So none is
// begun while the aim is still moving.
task keep_up {
  loop {
    await until @wanted is not none
    origin = @wanted else continue
    await sleep(40ms)
    if origin != @wanted { continue }

    // If the worker can't be loaded, the page does the job itself.
    found = await worker.run(() => foretell(origin)) else foretell(origin)
    @storms.retain(it => it.origin == game.course)
    @storms.push(found)
  }
}
