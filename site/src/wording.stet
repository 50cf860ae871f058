// How the page puts the game's facts into words.
import ./rules/astronaut { Refusal }
import ./rules/forecast { Burst }
import ./rules/lookahead { Fate }
import ./rules/medals { Medal }
import ./rules/missions { Shift }
import ./rules/storm { Finish }
import ./rules/ticks
import ./rules/walk { Ending, dose_limit }

pub fn dose(microsieverts: Int) -> Text {
  tenths = tenths_shown(microsieverts)
  "{tenths / 10}.{tenths % 10} mSv"
}

// A dose in tenths of a millisievert.
fn tenths_shown(microsieverts: Int) -> Int {
  // It reads as none just if it's none, and as fatal just if it's fatal.
  claim (result > 0) == (microsieverts > 0)
  claim (result * 100 >= dose_limit) == (microsieverts >= dose_limit)

  // Apart from that it's rounded up.
  claim if 99_900 < microsieverts < 100_000 {
    result == 999
  } else {
    0 <= result * 100 - microsieverts < 100
  }

  tenths = microsieverts.ceil_div(100)
  if microsieverts < dose_limit { min(tenths, dose_limit / 100 - 1) } else { tenths }
}

pub fn burst(it: Burst) -> Text {
  rate = it.class.dose_per_tick * ticks.per_second / 1000
  "Class {onset(it)} · {length(it)} · {rate} mSv/s"
}

pub fn onset(it: Burst) -> Text { "{it.class.letter} at {ticks.as_clock(it.start)}" }
pub fn length(it: Burst) -> Text { "{(it.end - it.start) / ticks.per_second} s" }
pub fn finish(it: Finish) -> Text { "{outcome(it.ending)} at {ticks.as_clock(it.tick)}" }

// What the picture says about the picked burst. It has no count until that's been foretold.
pub fn caption(number: Int, safe_holds: Int?) -> List<Text> {
  ["Burst {number} picked", safe_holds.map(count => count.with_noun("handhold")) else "Waiting…"]
}

pub fn title(shift: Shift) -> Text { "{Int(shift) + 1}. {shift.title}" }

pub fn medal(it: Medal, par: Int) -> Text {
  match it {
    :home => "Get home"
    :unscathed => "No dose"
    :quick => "Under {ticks.as_clock(par)}"
  }
}

pub fn fate(it: Fate) -> Text {
  match it {
    :unharmed => "she's safe"
    :takes(amount) => "she takes {dose(amount)}"
    :fails_by(:overdosed) => "the sun ends her walk"
    :fails_by(:lost) => "she drifts away"
    :fails_by(:out_of_air) => "she runs out of air"
    :fails_by(:home) => panic("getting home is no failure")
  }
}

pub table refusal(reason: Refusal) -> Str {
  :adrift      => "She has no thrusters. Wait until she catches hold."
  :no_route    => "No handholds lead there. Kick across from a tank."
  :not_on_tank => "A truss is too frail to kick. Crawl onto a tank first."
}

pub table outcome(ending: Ending) -> Str {
  :home       => "Safely inside"
  :overdosed  => "Too much sun"
  :lost       => "Drifted away"
  :out_of_air => "Out of air"
}

expect dose(0) == "0.0 mSv" and dose(50) == "0.1 mSv" and dose(24_000) == "24.0 mSv"
expect dose(99_950) == "99.9 mSv" and dose(100_000) == "100.0 mSv" and dose(100_050) == "100.1 mSv"
expect burst(Burst { start: 4320, end: 4620, class: :medium }) == "Class M at 1:12 · 5 s · 9 mSv/s"
