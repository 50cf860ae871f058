// Runs the walk in real time.
import ./aim
import ./game
import ./mission_log
import ./rules/pacer { Pacer }
import ./steering

// A walk starts paused, and any order sets it going.
pub var is_paused = true
pub var is_hurried = false

pub fn start() { @is_paused = false }
pub fn stop() { @is_paused = true }
pub fn toggle_pause() { @is_paused = not @is_paused }
pub fn toggle_hurry() { @is_hurried = not @is_hurried }

pub fn reset() {
  @is_paused = true
  @is_hurried = false
}

// The player has looked away. The log holds the clock already, and has to leave it as it found it.
pub fn interrupt() {
  if not mission_log.is_showing { stop() }
}

task keep_time {
  run while not @is_paused and not aim.is_raised and not mission_log.is_showing

  var pacer = Pacer(), last_frame = microseconds(await Window.next_frame())
  loop {
    now = microseconds(await Window.next_frame())
    due = pacer.ticks_due(max(0, now - last_frame), if @is_hurried { :hurried } else { :steady })
    last_frame = now
    for _ in 0..due {
      if game.ending is none { run_tick() }
    }
  }
}

fn run_tick() {
  steering.carry_on()
  game.advance()
}

fn microseconds(milliseconds: F64) -> Int {
  (milliseconds * 1000.0).round().to_int() else panic("a frame's time isn't finite")
}
