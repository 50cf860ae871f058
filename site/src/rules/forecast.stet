// When the sun flares, and what the player is told about it beforehand.

// How fierce a burst is. Doses are in microsieverts.
pub table Class | letter: Str | dose_per_tick: Int {
  common        | "C"         | 100
  medium        | "M"         | 150
  extreme       | "X"         | 250
}

// A burst rages from the tick `start` up to, but not including, the tick `end`.
pub data Burst { start: Size, end: Size, class: Class } where start < end

pub type Outlook = coming(Burst) | raging(Burst) | clear

// The bursts are in order, with a lull between each and the next.
pub data Forecast { bursts: List<Burst> }
  where every later in 0..bursts.size {
    every earlier in 0..later { bursts[earlier].end < bursts[later].start }
  }

// What the sun really does on this tick.
pub fn Forecast.burst_at(self, tick: Int) -> Burst? {
  claim (result is none) == (every burst in @bursts { tick < burst.start or tick >= burst.end })
  claim if result is some(burst) { @bursts.has(burst) and burst.start <= tick < burst.end }

  @bursts.first_where(burst => burst.start <= tick < burst.end)
}

// What the player is told on this tick.
pub fn Forecast.outlook(self, tick: Int) -> Outlook {
  burst = @bursts.first_where(burst => tick < burst.end) else return :clear
  if tick < burst.start { :coming(burst) } else { :raging(burst) }
}

// Whether another burst has still to end before this one begins.
pub fn Forecast.is_later(self, burst: Burst, tick: Int) -> Bool {
  claim result == match @outlook(tick) {
    :coming(next) | :raging(next) => next.end < burst.start
    :clear => false
  }

  @bursts.any(other => tick < other.end < burst.start)
}

// The player counts bursts from 1.
pub fn Forecast.number_of(self, burst: Burst) -> Int {
  @bursts.count(other => other.start <= burst.start)
}

// The burst that's forecast begins on the tick that was named, and none begins sooner.
pub proof fn begins_as_forecast(forecast: Forecast, now: Int) {
  claim if forecast.outlook(now) is :coming(burst) {
    now < burst.start
      and forecast.burst_at(burst.start) == burst
      and every tick in now..burst.start { forecast.burst_at(tick) is none }
  }
}

// The player is never told that it's calm during a burst, or that it's over with one to come.
pub proof fn never_surprises(forecast: Forecast, now: Int, later: Int) {
  claim if forecast.burst_at(now) is some(burst) { forecast.outlook(now) == :raging(burst) }
  claim if forecast.outlook(now) is :clear and later >= now { forecast.burst_at(later) is none }
}
