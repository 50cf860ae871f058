import ./fixtures { practice }
import ./lookahead { shelter }
import ./storm { foretell }

// The first burst costs 4.5 mSv, and the second ends her walk. The look ahead may be an old one.
test "a burst's dose reads the same before it, on each tick of it and after it" {
  var book = Logbook(practice()), from = book.walk
  (is_renewed, bursts) = (each(false, true), book.walk.mission.forecast.bursts)
  storm = foretell(from)
  for tick in 0..=140 {
    if is_renewed or from.outlook() != book.walk.outlook() { from = book.walk }
    ahead = shelter(from)
    doses = bursts.map(burst => match report(burst, book, from, ahead, storm) {
      :over(dose) => (true, some(dose))
      :foretold(prospect, _) => (false, prospect.dose)
      :waiting => panic("the storm was given")
    })

    expect doses == [(tick >= 130, some(4500)), (false, some(95_500))]
    book.advance()
  }
}
