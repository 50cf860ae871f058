// What the player is told about each burst on one tick.
import ./forecast { Burst }
import ./holds { Hold }
import ./logbook { Logbook }
import ./lookahead { Shelter }
import ./storm { Prospect, Storm }
import ./walk { Walk }

// The safe holds that a kick gains and loses in one burst.
pub data Change { gained: List<Hold>, lost: List<Hold> }

// It only has a change while a kick is being aimed.
pub type Report = over(dose: Int) | waiting | foretold(Prospect, Change?)

// The present or next burst goes by its shelter, which was found from the walk `from`. A later one
// goes by the storm, and waits until there is one.
pub fn report(burst: Burst, book: Logbook, from: Walk, shelter: Shelter?, storm: Storm?) -> Report {
  now = book.walk
  if now.tick() >= burst.end { return :over(book.dose_from(burst)) }
  if shelter is some(ahead) and ahead.burst == burst {
    // The clock may have run since then, so some of that dose may already be in the log.
    dose = book.dose_from(burst) + from.dose + ahead.dose - now.dose
    prospect = Prospect {
      burst,
      world: ahead.world,
      safe: ahead.safe_holds(now.tick()),
      dose: if ahead.is_met { dose } else { none },
    }

    return :foretold(prospect, none)
  }

  later = storm else return :waiting
  found = later.prospects.first_where(it => it.burst == burst) else panic("a burst was missed")
  :foretold(found, none)
}

// Adds what the kick changes, to the report on a burst with a kick that's being aimed.
pub fn Report.against(self, unaimed: Report) -> Report {
  claim (result is :waiting)
    == (self is :waiting or (self is :foretold(_, _) and unaimed is not :foretold(_, _)))
  claim if self is :foretold(kicked, _) and unaimed is :foretold(unkicked, _) {
    result is :foretold(prospect, some(change))
      and identical(prospect, kicked)
      and every hold: Hold {
        change.gained.has(hold) == (kicked.safe.has(hold) and not unkicked.safe.has(hold))
          and change.lost.has(hold) == (unkicked.safe.has(hold) and not kicked.safe.has(hold))
      }
  }

  :foretold(kicked, _) = self else return self
  :foretold(unkicked, _) = unaimed else return :waiting
  :foretold(kicked, Change {
    gained: kicked.safe.filter(hold => not unkicked.safe.has(hold)),
    lost: unkicked.safe.filter(hold => not kicked.safe.has(hold)),
  })
}
