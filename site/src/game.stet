// The walk that's being played, and each thing that can change it.
import widgets/toasts
import ./aim
import ./clock
import ./foresight
import ./mission_log
import ./progress
import ./rules/astronaut { Order, Refusal }
import ./rules/forecast { Burst }
import ./rules/medals { Score }
import ./rules/missions { Shift }
import ./rules/session { Session }
import ./sound
import ./wording

var session = Session(progress.first_unfinished())
pub live shift = @session.present.shift
pub live book = @session.present.book
pub live walk = @book.walk
pub live ending = @walk.ending()
pub live picked = @session.picked

pub live can_wait_out = not mission_log.is_showing and @session.awaited() is not none
pub live can_undo = @session.can_undo()
pub live can_undo_restart = @session.can_undo_restart()

tested claim if @picked is some(burst) { @walk.mission.forecast.is_later(burst, @walk.tick()) }

pub fn pick(burst: Burst) {
  if not mission_log.is_showing { @session.pick(burst) }
}

pub fn start_over(chosen: Shift) {
  @session.start_over(chosen)
  take_up_walk()
}

pub fn undo() {
  @session.undo()
  take_up_walk()
}

// A walk that's new, or has been brought back, waits for the player.
fn take_up_walk() {
  foresight.look_afresh()
  aim.lower()
  clock.reset()
  mission_log.close()
}

pub fn give(order: Order) {
  if mission_log.is_showing { return }
  if @session.obey(order) is some(refusal) {
    explain(refusal)
    return
  }

  foresight.look_afresh()
  clock.start()
}

pub fn explain(refusal: Refusal) { toasts.show(wording.refusal(refusal), duration: 3s) }

// This goes round the clock's ticks, which would let a held key steer her and play every sound.
pub fn wait_out() {
  claim never uses Session.obey
  claim never uses sound.play_tick
  claim never uses sound.play_event

  @session.wait_out()
  aim.lower()
  clock.stop()
  after_time_passes()
}

pub fn advance() {
  entries_heard = @book.entries.size
  @session.advance()
  sound.play_tick(@walk)
  for entry in @book.entries[entries_heard..] { sound.play_event(entry.event) }
  after_time_passes()
}

fn after_time_passes() {
  foresight.keep_up()
  if Score.of(@walk) is some(score) { progress.record(@shift, score) }
}
