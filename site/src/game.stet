// The walk that's being played, and the clock that drives it.
import widgets/toasts
import ./progress
import ./rules/astronaut { Order, Refusal, within_her_strength }
import ./rules/forecast { Burst }
import ./rules/lookahead
import ./rules/medals { Score }
import ./rules/missions { Shift }
import ./rules/pacer { Pacer }
import ./rules/session { Session }
import ./rules/vector { Vector }
import ./sound
import ./wording

// An aim that's shorter than this makes no kick, which gives a way to change your mind.
const shortest_aim = 1.0

var session = Session(progress.first_unfinished())
pub live shift = @session.present.shift
pub live book = @session.present.book
pub live picked = @session.picked

// A walk starts paused, and any order sets it going.
pub var is_paused = true
pub var is_hurried = false

// The kick that's being aimed. Time stands still while there is one.
pub var aim: Vector? = none

var is_log_open = false

// Which of the logbook's snapshots the log is showing. It's none for the present.
pub var replay_position: Int? = none

// The way that the arrow keys point.
var heading = Vector {}

// The walk as it was at her latest order, or when it was taken up. The whole storm is foretold from
// here, and that stays true as the clock runs.
pub var course = @book.walk

tested claim @course.leads_to(@settled)

// Looking ahead is too slow to do on every frame, so it's done from this copy of the walk. That's
// renewed at each order, as a burst begins or ends, and as she passes into or out of its shade.
pub var settled = @book.walk

// Whatever the player has done, it leads to the present walk and looks ahead to the same burst.
tested claim @settled.leads_to(@book.walk) and @settled.outlook() == @book.walk.outlook()

pub live walk = @book.walk
pub live ending = @walk.ending()
pub live shows_log = @is_log_open or @ending is not none

pub live replayed = if @replay_position is some(position) and position < @book.snapshots.size {
  @book.snapshots[position]
} else {
  @walk
}

pub live can_wait_out = not @shows_log and @session.awaited() is not none
pub live can_undo = @session.can_undo()
pub live can_undo_restart = @session.can_undo_restart()

pub live aimed_kick: Vector? = if @aim is some(aim) and aim.length() >= shortest_aim {
  within_her_strength(aim)
} else {
  none
}

pub live aimed_walk = @aimed_kick.map(kick => @walk.ordered(:kick(kick)))
pub live flight = lookahead.flight(@aimed_walk else @settled)
pub live unaimed_shelter = lookahead.shelter(@settled)

pub live shelter = if @aimed_walk is some(aimed) {
  lookahead.shelter(aimed)
} else {
  @unaimed_shelter
}

// During a burst, the green holds are the ones that looking ahead from this very tick would find.
tested claim if @aim is none and @walk.outlook() is :raging(_) {
  @shelter?.safe_holds(@walk.tick()) == lookahead.shelter(@walk)?.safe_holds(@walk.tick())
}

tested claim if @picked is some(burst) { @walk.mission.forecast.is_later(burst, @walk.tick()) }

pub fn pick(burst: Burst) {
  if not @shows_log { @session.pick(burst) }
}

pub fn start_over(chosen: Shift) {
  @session.start_over(chosen)
  take_up_walk()
}

pub fn undo() {
  @session.undo()
  take_up_walk()
}

// A walk that's new, or has been brought back, waits for the player.
fn take_up_walk() {
  @course = @book.walk
  @settled = @book.walk
  @aim = none
  @is_paused = true
  @is_hurried = false
  @is_log_open = false
  @replay_position = none
}

pub fn give(order: Order) {
  if @shows_log { return }
  if @session.obey(order) is some(refusal) {
    explain(refusal)
    return
  }

  @course = @book.walk
  @settled = @book.walk
  @is_paused = false
}

fn explain(refusal: Refusal) { toasts.show(wording.refusal(refusal), duration: 3s) }

pub fn take_aim(velocity: Vector) {
  if not @shows_log and @walk.her.why_no_kick() is none { @aim = velocity }
}

pub fn lower_aim() { @aim = none }

// Kicks as she's aiming, or says why she can't.
pub fn kick() {
  if @aimed_kick is some(velocity) { give(:kick(velocity)) }
  if not @shows_log and @walk.her.why_no_kick() is some(refusal) { explain(refusal) }
  @aim = none
}

// From the keyboard, an aim starts out gentle and straight away from the tank.
pub fn aim_or_kick() {
  if @aim is none and @walk.her.held_tank() is some(tank) {
    center = @walk.world.on_board(@walk.world.tanks[tank].body.position)
    take_aim((@walk.her_place() - center).unit() * 3.0)
  } else {
    kick()
  }
}

pub fn adjust_aim(turn: F64, speed: F64) {
  was = within_her_strength(@aim else return)
  @aim = within_her_strength(Vector.polar(was.length() + speed, was.angle() + turn))
}

// She takes this up at her next hold, for as long as the clock is running.
pub fn set_heading(direction: Vector) { @heading = direction }

// Sends her that way at once, in place of any route, unless she's busy with a kick or a last reach.
pub fn set_off() {
  if @aim is none and (@walk.her.is_still() or not @walk.her.route.is_empty()) { follow_heading() }
}

fn follow_heading() {
  grip = @walk.her.grip else return
  if grip.neighbor_toward(@walk.world, @heading.turned(@walk.world.angle())) is some(next) {
    give(:crawl(next))
  }
}

pub fn toggle_log() {
  @is_log_open = not @is_log_open
  @replay_position = none
  @aim = none
}

pub fn replay(position: Int) { @replay_position = position }

// The log is holding the clock already, and has to leave it as it found it.
pub fn pause() {
  if not @shows_log { @is_paused = true }
}

pub fn toggle_pause() { @is_paused = not @is_paused }
pub fn toggle_hurry() { @is_hurried = not @is_hurried }

// This goes round `advance`, which would let a held key steer her, and would play every sound.
pub fn wait_out() {
  claim never uses Session.obey
  claim never uses sound.play_tick
  claim never uses sound.play_event

  @session.wait_out()
  @settled = @walk
  @aim = none
  @is_paused = true
  record_any_score()
}

task keep_time {
  run while not @is_paused and @aim is none and not @shows_log

  var pacer = Pacer(), last_frame = microseconds(await Window.next_frame())
  loop {
    now = microseconds(await Window.next_frame())
    due = pacer.ticks_due(max(0, now - last_frame), if @is_hurried { :hurried } else { :steady })
    last_frame = now
    for _ in 0..due {
      if @ending is none { advance() }
    }
  }
}

fn microseconds(milliseconds: F64) -> Int {
  (milliseconds * 1000.0).round().to_int() else panic("a frame's time isn't finite")
}

fn advance() {
  if @heading != Vector {} and @walk.her.is_still() { follow_heading() }
  entries_heard = @book.entries.size
  @session.advance()
  sound.play_tick(@walk)
  for entry in @book.entries[entries_heard..] { sound.play_event(entry.event) }
  if @walk.outlook() != @settled.outlook() or @walk.exposure() != @settled.exposure() {
    @settled = @walk
  }

  record_any_score()
}

fn record_any_score() {
  if Score.of(@walk) is some(score) { progress.record(@shift, score) }
}
