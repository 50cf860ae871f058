// Turns the time between frames into whole ticks. Times are whole microseconds, so that none is
// lost to rounding however many frames there are.
import ./ticks

const one_second = 1_000_000

// A hidden tab gets no frames, and she shouldn't pay for the time that it was away.
const longest_frame = 250_000

pub table Pace | speed: Int {
  steady       | 1
  hurried      | 3
}

// In millionths of a tick.
type PartTick = Int where 0 <= it < one_second

// It starts half way to a tick, so that a screen that keeps nearly the game's rate gets one on
// every frame.
pub type Pacer { carried: PartTick = one_second / 2 }

pub fn Pacer.new() -> Pacer { Pacer {} }

// How many ticks to run, for a frame that took this long.
pub fn Pacer.ticks_due(edit self, frame: Size, pace: Pace) -> Int {
  due = @carried + min(frame, longest_frame) * ticks.per_second * pace.speed
  @carried = due % one_second
  due / one_second
}

// The ticks that a run of frames comes to. The game doesn't call this, which is here for its
// claims.
pub fn ticks_in(frames: [Size], pace: Pace) -> Int {
  // At four or more frames a second, even or not, it's just the time that passed, to the nearest
  // tick.
  claim if every frame in frames { frame <= 250_000 } {
    result == (frames.sum() * 60 * pace.speed + 500_000) / 1_000_000
  }

  // However long a frame takes, it costs her no more than a quarter of a second's ticks.
  claim result <= frames.size * 15 * pace.speed

  var pacer = Pacer(), count = 0
  for index, frame in frames {
    invariant if every other in frames { other <= longest_frame } {
      count * one_second + pacer.carried == frames[..index].sum() * 60 * pace.speed + 500_000
    }

    count += pacer.ticks_due(frame, pace)
  }

  count
}

test "a screen of 60 frames a second gets a tick on each, though its frames are uneven" {
  var pacer = Pacer()
  for _ in 0..1000 {
    for frame in [16_000, 17_000, 17_000] { expect pacer.ticks_due(frame, :steady) == 1 }
  }
}

expect ticks_in(List.filled(144, 6944), :hurried) == 180
expect ticks_in([60_000_000, 0], :steady) == 15
