// The walk that's being played, and the clock that drives it.
import widgets/toasts
import ./rules/astronaut { Order }
import ./rules/logbook { Logbook }
import ./rules/missions { Shift }
import ./rules/ticks
import ./wording

pub var shift = Shift.first_push
pub var book = Logbook(Shift.first_push.mission())

// A walk starts paused, and any order sets it going.
pub var is_paused = true
pub var is_hurried = false

pub live walk = @book.walk
pub live ending = @walk.ending()

pub fn start(chosen: Shift) {
  @shift = chosen
  @book = Logbook(chosen.mission())
  @is_paused = true
  @is_hurried = false
}

pub fn give(order: Order) {
  if @ending is not none { return }
  if @book.obey(order) is some(refusal) {
    toasts.show(wording.refusal(refusal), duration: 3s)
    return
  }

  @is_paused = false
}

pub fn toggle_pause() { @is_paused = not @is_paused }
pub fn toggle_hurry() { @is_hurried = not @is_hurried }

task keep_time {
  run while not @is_paused and @ending is none

  var last_frame = await Window.next_frame(), ticks_due = 0.0
  loop {
    now = await Window.next_frame()

    // A hidden tab gets no frames, and she shouldn't pay for the time that it was away.
    seconds = min(now - last_frame, 250.0) / 1000.0
    last_frame = now
    ticks_due += seconds * F64(ticks.per_second) * (if @is_hurried { 3.0 } else { 1.0 })
    while ticks_due >= 0.5 {
      @book.advance()
      ticks_due -= 1.0
    }
  }
}
