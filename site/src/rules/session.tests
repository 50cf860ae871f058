import ./vector { Vector }

// A plain model, which keeps only what the player did, and plays it all again to find the walk.
type Act = give(Order) | wait(Int)
data Story { shift: Shift, acts: List<Act> = [] }

// `latest_kick` is the act that ordered the last kick that she made, or is scrambling to make.
data Retold { book: Logbook, latest_kick: Int? }

fn Story.retold(self) -> Retold {
  var book = Logbook(@shift.mission()), ordered: Int? = none, made: Int? = none
  for index, act in @acts {
    match act {
      :give(order) => {
        expect book.obey(order) is none
        ordered = if order is :kick(_) { index } else { none }
      }
      :wait(ticks) => for _ in 0..ticks {
        book.advance()
        if ordered is not none and book.walk.her.grip is none { (made, ordered) = (ordered, none) }
      }
    }
  }

  Retold { book, latest_kick: if ordered is none { made } else { ordered } }
}

type Step = kick_east | kick_west | crawl | blink | linger | start_over(Bool) | undo
type Steps = List<Step> where it.size <= 12

fn expect_as_told(steps: [Step]) {
  // She starts on a tank. From here she can kick east at once, but has to scramble to kick west.
  var session = Session(:first_push), left: Story? = none
  var story = Story { shift: :first_push, acts: [:give(:crawl(:handle(0, 1))), :wait(480)] }
  expect session.obey(:crawl(:handle(0, 1))) is none
  for _ in 0..480 { session.advance() }

  for step in steps {
    match step {
      :kick_east | :kick_west | :crawl => {
        order: Order = match step {
          :kick_east => :kick(Vector(3.6, 2.4))
          :kick_west => :kick(Vector(-4.8, 0.0))
          else => :crawl(:rung(4))
        }

        if session.obey(order) is none { story.acts.push(:give(order)) }
      }
      :blink | :linger => {
        ticks = if step == :blink { 1 } else { 150 }
        for _ in 0..ticks { session.advance() }
        story.acts.push(:wait(ticks))
      }
      :start_over(is_another) => {
        shift: Shift = if is_another { :broken_wheel } else { story.shift }
        session.start_over(shift)
        if not story.acts.is_empty() { left = story }
        story = Story { shift }
      }
      :undo => {
        session.undo()
        if left is some(earlier) {
          story = earlier
        } else if story.retold().latest_kick is some(index) {
          story.acts.truncate(index)
        }
      }
    }

    if not story.acts.is_empty() { left = none }
    told = story.retold()
    expect session.can_undo_restart() == (left is not none)
    expect session.can_undo() == (left is not none or told.latest_kick is not none)
    is_the_same_walk = session.present.shift == story.shift and session.present.book == told.book
    expect is_the_same_walk
  }
}

test "whatever is ordered, restarted and undone, the walk is the one that's left of it" (
  steps: Steps,
) {
  set_time_limit(2m)
  expect_as_told(steps)
}

// The first undo finds her scrambling for the first kick again, so that's the next to take back.
test "a kick that replaced another is taken back by itself" {
  expect_as_told([:kick_west, :blink, :kick_east, :linger, :undo, :linger, :undo, :undo])
  expect_as_told([:kick_west, :blink, :kick_west, :blink, :crawl, :start_over(true), :undo, :undo])
}

test "a pick that has become the next burst doesn't come back when a kick is undone" {
  var session = Session(:first_push)
  bursts = session.present.book.walk.mission.forecast.bursts
  expect session.obey(:crawl(:handle(0, 1))) is none
  for _ in 0..480 { session.advance() }
  session.pick(bursts[1])
  expect session.obey(:kick(Vector(3.6, 2.4))) is none
  for _ in 480..1439 { session.advance() }
  expect session.picked == bursts[1]
  session.advance()
  expect session.picked is none
  session.undo()
  expect session.present.book.walk.tick() == 480 and session.picked is none
}
