// Foretells the whole storm, in a worker, so that aiming and play never wait for it.
import worker
import ./game
import ./rules/briefing
import ./rules/storm { Storm, foretell }
import ./rules/walk { Walk }

// A storm is only ever found by the walk that it was foretold from, so an old one can't show.
var storms = List<Storm>()

live wanted = game.aimed_walk else game.course
live storm = storm_from(@wanted)

pub live finish = @storm?.finish

// There's one for each of the mission's bursts.
pub live reports = game.walk.mission.forecast.bursts.map(
  burst => briefing.report(burst, game.book, game.intended, game.shelter, @storm)
)

fn storm_from(origin: Walk) -> Storm? { @storms.first_where(it => it.origin == origin) }

// A job that's out of date is left to finish, since stopping it would cost a new worker. So none is
// begun while the aim is still moving.
task keep_up {
  loop {
    await until @storm is none
    origin = @wanted
    await sleep(40ms)
    if origin != @wanted { continue }

    // If the worker can't be loaded, the page does the job itself.
    found = await worker.run(() => foretell(origin)) else foretell(origin)
    @storms.retain(it => it.origin == game.course)
    @storms.push(found)
  }
}
