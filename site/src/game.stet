// The walk that's being played, and each thing that can change it.
import widgets/toasts
import ./aim
import ./clock
import ./mission_log
import ./progress
import ./rules/astronaut { Order, Refusal }
import ./rules/forecast { Burst }
import ./rules/lookahead
import ./rules/medals { Score }
import ./rules/missions { Shift }
import ./rules/session { Session }
import ./sound
import ./wording

var session = Session(progress.first_unfinished())
pub live shift = @session.present.shift
pub live book = @session.present.book
pub live picked = @session.picked

// The walk as it was at her latest order, or when it was taken up. The whole storm is foretold from
// here, and that stays true as the clock runs.
pub var course = @book.walk

tested claim @course.leads_to(@settled)

// Looking ahead is too slow to do on every frame, so it's done from this copy of the walk. That's
// renewed at each order, as a burst begins or ends, and as she passes into or out of its shade.
pub var settled = @book.walk

// Whatever the player has done, it leads to the present walk and looks ahead to the same burst.
tested claim @settled.leads_to(@book.walk) and @settled.outlook() == @book.walk.outlook()

pub live walk = @book.walk
pub live ending = @walk.ending()

pub live can_wait_out = not mission_log.is_showing and @session.awaited() is not none
pub live can_undo = @session.can_undo()
pub live can_undo_restart = @session.can_undo_restart()

pub live flight = lookahead.flight(aim.kicked_walk else @settled)
pub live unaimed_shelter = lookahead.shelter(@settled)

pub live shelter = if aim.kicked_walk is some(aimed) {
  lookahead.shelter(aimed)
} else {
  @unaimed_shelter
}

// During a burst, the green holds are the ones that looking ahead from this very tick would find.
tested claim if not aim.is_raised and @walk.outlook() is :raging(_) {
  @shelter?.safe_holds(@walk.tick()) == lookahead.shelter(@walk)?.safe_holds(@walk.tick())
}

tested claim if @picked is some(burst) { @walk.mission.forecast.is_later(burst, @walk.tick()) }

pub fn pick(burst: Burst) {
  if not mission_log.is_showing { @session.pick(burst) }
}

pub fn start_over(chosen: Shift) {
  @session.start_over(chosen)
  take_up_walk()
}

pub fn undo() {
  @session.undo()
  take_up_walk()
}

// A walk that's new, or has been brought back, waits for the player.
fn take_up_walk() {
  @course = @book.walk
  @settled = @book.walk
  aim.lower()
  clock.reset()
  mission_log.close()
}

pub fn give(order: Order) {
  if mission_log.is_showing { return }
  if @session.obey(order) is some(refusal) {
    explain(refusal)
    return
  }

  @course = @book.walk
  @settled = @book.walk
  clock.start()
}

pub fn explain(refusal: Refusal) { toasts.show(wording.refusal(refusal), duration: 3s) }

// This goes round the clock's ticks, which would let a held key steer her and play every sound.
pub fn wait_out() {
  claim never uses Session.obey
  claim never uses sound.play_tick
  claim never uses sound.play_event

  @session.wait_out()
  @settled = @walk
  aim.lower()
  clock.stop()
  record_any_score()
}

pub fn advance() {
  entries_heard = @book.entries.size
  @session.advance()
  sound.play_tick(@walk)
  for entry in @book.entries[entries_heard..] { sound.play_event(entry.event) }
  if @walk.outlook() != @settled.outlook() or @walk.exposure() != @settled.exposure() {
    @settled = @walk
  }

  record_any_score()
}

fn record_any_score() {
  if Score.of(@walk) is some(score) { progress.record(@shift, score) }
}
