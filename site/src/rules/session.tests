import ./clean_runs { clean_run }
import ./vector { Vector }
import ./walk { Ending }

// A plain model, which keeps only what the player did, and plays it all again to find the walk.
type Act = give(Order) | wait(Int)
data Story { shift: Shift, acts: List<Act> = [] }

// `latest_kick` is the act that ordered the last kick that she made, or is scrambling to make.
data Retold { book: Logbook, latest_kick: Int? }

fn Story.retold(self) -> Retold {
  var book = Logbook(@shift.mission()), ordered: Int? = none, made: Int? = none
  for index, act in @acts {
    match act {
      :give(order) => {
        expect book.obey(order) is none
        ordered = if order is :kick(_) { index } else { none }
      }
      :wait(ticks) => for _ in 0..ticks {
        book.advance()
        if ordered is not none and book.walk.her.grip is none { (made, ordered) = (ordered, none) }
      }
    }
  }

  Retold { book, latest_kick: if ordered is none { made } else { ordered } }
}

type Step = kick_east | kick_west | crawl | blink | linger | wait_out | start_over(Bool) | undo
type Steps = List<Step> where it.size <= 12

fn expect_as_told(steps: [Step]) {
  // She starts on a tank. From here she can kick east at once, but has to scramble to kick west.
  var session = Session(:first_push), left: Story? = none
  var story = Story { shift: :first_push, acts: [:give(:crawl(:handle(0, 1))), :wait(480)] }
  expect session.obey(:crawl(:handle(0, 1))) is none
  for _ in 0..480 { session.advance() }

  for step in steps {
    match step {
      :kick_east | :kick_west | :crawl => {
        order: Order = match step {
          :kick_east => :kick(Vector(3.6, 2.4))
          :kick_west => :kick(Vector(-4.8, 0.0))
          else => :crawl(:rung(4))
        }

        if session.obey(order) is none { story.acts.push(:give(order)) }
      }
      :blink | :linger => {
        ticks = if step == :blink { 1 } else { 150 }
        for _ in 0..ticks { session.advance() }
        story.acts.push(:wait(ticks))
      }
      :wait_out => {
        session.wait_out()
        walk = story.retold().book.walk
        if walk.mission.forecast.bursts.first_where(it => it.end > walk.tick()) is some(burst) {
          story.acts.push(:wait(burst.end - walk.tick()))
        }
      }
      :start_over(is_another) => {
        shift: Shift = if is_another { :broken_wheel } else { story.shift }
        session.start_over(shift)
        if not story.acts.is_empty() { left = story }
        story = Story { shift }
      }
      :undo => {
        session.undo()
        if left is some(earlier) {
          story = earlier
        } else if story.retold().latest_kick is some(index) {
          story.acts.truncate(index)
        }
      }
    }

    if not story.acts.is_empty() { left = none }
    told = story.retold()
    expect session.can_undo_restart() == (left is not none)
    expect session.can_undo() == (left is not none or told.latest_kick is not none)
    is_the_same_walk = session.present.shift == story.shift and session.present.book == told.book
    expect is_the_same_walk
  }
}

test "whatever is ordered, restarted and undone, the walk is the one that's left of it" (
  steps: Steps,
) {
  set_time_limit(2m)
  expect_as_told(steps)
}

// The first undo finds her scrambling for the first kick again, so that's the next to take back.
test "a kick that replaced another is taken back by itself" {
  expect_as_told([:kick_west, :blink, :kick_east, :linger, :undo, :linger, :undo, :undo])
  expect_as_told([:kick_west, :blink, :kick_west, :blink, :crawl, :start_over(true), :undo, :undo])
}

test "a pick that has become the next burst doesn't come back when a kick is undone" {
  var session = Session(:first_push)
  bursts = session.present.book.walk.mission.forecast.bursts
  expect session.obey(:crawl(:handle(0, 1))) is none
  for _ in 0..480 { session.advance() }
  session.pick(bursts[1])
  expect session.obey(:kick(Vector(3.6, 2.4))) is none
  for _ in 480..1439 { session.advance() }
  expect session.picked == bursts[1]
  session.advance()
  expect session.picked is none
  session.undo()
  expect session.present.book.walk.tick() == 480 and session.picked is none
}

// She's on the tank, which shades her from the first and last bursts but not the two between.
fn on_the_tank() -> Session {
  var session = Session(:first_push)
  hold = session.present.book.walk.hold_near(Vector(17.0, 0.0)) else panic("there's no tank there")
  expect session.obey(:crawl(hold)) is none
  for _ in 0..480 { session.advance() }
  session
}

test "each wait goes on to the end of a burst, and costs a dose only in the open" {
  var session = on_the_tank()

  // The last wait comes after the all clear.
  for (tick, dose) in [(1440, 0), (2940, 24_000), (4620, 69_000), (6360, 69_000), (6360, 69_000)] {
    session.wait_out()
    expect (session.present.book.walk.tick(), session.present.book.walk.dose) == (tick, dose)
  }

  expect session.awaited() is none
}

test "a wait on a burst's last tick is one tick long" {
  var session = on_the_tank()
  for _ in 480..1439 { session.advance() }
  session.wait_out()
  expect session.present.book.walk.tick() == 1440
}

// She stays at the airlock, and is foretold to last until 0:58, in the third burst.
test "a wait for a picked burst stops where the sun ends her walk" {
  var session = Session(:big_one)
  session.pick(session.present.book.walk.mission.forecast.bursts[7])
  session.wait_out()
  walk = session.present.book.walk
  expect walk.ending() == Ending.overdosed and walk.tick() == 3480 and walk.dose == 100_050
}

test "from any order of a winning walk, waiting for any burst is just like watching" {
  set_time_limit(2m)
  shift = each(Shift.all)
  var session = Session(shift)
  bursts = session.present.book.walk.mission.forecast.bursts
  for index, (tick, order) in clean_run(shift) {
    while session.present.book.walk.tick() < tick { session.advance() }
    expect session.obey(order) is none
    left = bursts.filter(burst => burst.end > tick)
    chosen = left[index % left.size]
    var jumped = copy session
    jumped.pick(chosen)
    var watched = copy jumped
    jumped.wait_out()
    for _ in tick..chosen.end {
      if watched.present.book.walk.ending() is none { watched.advance() }
    }

    is_the_same = jumped == watched
    expect is_the_same
  }
}
