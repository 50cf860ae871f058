// What the player is told about each burst on one tick.
import ./forecast { Burst }
import ./holds { Hold }
import ./logbook { Logbook }
import ./lookahead { Shelter }
import ./storm { Prospect, Storm }
import ./walk { Walk }

pub type Report = over(dose: Int) | waiting | foretold(Prospect)

// The airlock, or a repair.
pub data Place { name: Text, hold: Hold }

// The places that she still has a use for.
pub fn places(walk: Walk) -> List<Place> {
  var found: List<Place> = [Place { name: "Airlock", hold: :rung(walk.mission.airlock) }]
  for index, repair in walk.mission.repairs {
    if walk.work_left[index] > 0 {
      found.push(Place { name: repair.name, hold: :rung(repair.rung) })
    }
  }

  found
}

// The present or next burst goes by its shelter, which was found from the walk `from`. A later one
// goes by the storm, and waits until there is one.
pub fn report(burst: Burst, book: Logbook, from: Walk, shelter: Shelter?, storm: Storm?) -> Report {
  now = book.walk
  if now.tick() >= burst.end { return :over(book.dose_from(burst)) }
  if shelter is some(ahead) and ahead.burst == burst {
    // The clock may have run since then, so some of that dose may already be in the log.
    dose = book.dose_from(burst) + from.dose + ahead.dose - now.dose
    return :foretold(Prospect {
      burst,
      world: ahead.world,
      safe: ahead.safe_holds(now.tick()),
      dose: if ahead.is_met { dose } else { none },
    })
  }

  later = storm else return :waiting
  :foretold(later.prospects.first_where(it => it.burst == burst) else panic("a burst was missed"))
}
