// The game's time is counted in whole ticks, so it plays alike at any frame rate.

pub const per_second = 60
pub const seconds_each = 1.0 / 60.0

// A time such as "1:05", rounded down.
pub fn as_clock(count: Int) -> Text {
  seconds = count / per_second
  "{seconds / 60}:{(seconds % 60).zero_pad(2)}"
}

// Seconds and tenths, rounded up so that a countdown never reads 0.0 while there's time left.
pub fn as_countdown(count: Int) -> Text {
  tenths = (count * 10).ceil_div(per_second)
  "{tenths / 10}.{tenths % 10}"
}

expect as_clock(0) == "0:00" and as_clock(3959) == "1:05"
expect as_countdown(1) == "0.1" and as_countdown(60) == "1.0" and as_countdown(61) == "1.1"
