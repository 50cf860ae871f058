// The walk that's being played, and what can be undone.
import ./astronaut { Order, Refusal }
import ./logbook { Logbook }
import ./missions { Shift }

// One go at a mission.
pub data Attempt {
  shift: Shift,
  book: Logbook,
  // The logbook as it was before each kick was ordered.
  before_kicks: List<Logbook> = [],
  // Whether she has taken an order or the clock has run.
  is_under_way: Bool = false,
}

fn Attempt.new(shift: Shift) -> Attempt { Attempt { shift, book: Logbook(shift.mission()) } }

pub type Session {
  pub readonly present: Attempt,
  // The walk that was left by starting over, for as long as it can be brought back.
  left: Attempt? = none,
}
  claim if @left is some(left) { left.is_under_way and not @present.is_under_way }
  // A walk that isn't under way has nothing to lose.
  claim @present.is_under_way
    or (@present.book.walk.tick() == 0 and @present.before_kicks.is_empty())

// The latest walk that got under way.
spec fn Session.real_walk(self) -> Attempt? {
  if @present.is_under_way { @present } else { @left }
}

pub fn Session.new(shift: Shift) -> Session { Session { present: Attempt(shift) } }

pub fn Session.start_over(edit self, shift: Shift) {
  claim @present.shift == shift and not @present.is_under_way

  // Starting over never loses a walk, however many times it's done.
  claim identical(@real_walk(), old @real_walk())

  if @present.is_under_way { @left = @present }
  @present = Attempt(shift)
}

pub fn Session.obey(edit self, order: Order) -> Refusal? {
  // The page plays through here, so the walk's own claims only cover it if this is all it does.
  claim identical(@present.book.walk, (old @present.book.walk).ordered(order))
  claim if result is none { @present.is_under_way } else { identical(self, old self) }

  before: Logbook? = if order is :kick(_) { @present.book } else { none }
  if @present.book.obey(order) is some(refusal) { return refusal }
  @get_under_way()
  if before is some(book) { @present.before_kicks.push(book) }
  none
}

pub fn Session.advance(edit self) {
  claim if old @present.book.walk.ending() is none {
    identical(@present.book.walk, (old @present.book.walk).advanced())
  }

  claim @present.is_under_way

  @get_under_way()
  @present.book.advance()
}

fn Session.get_under_way(edit self) {
  @present.is_under_way = true
  @left = none
}

pub fn Session.can_undo_restart(self) -> Bool { @left is not none }

pub fn Session.can_undo(self) -> Bool {
  claim result == (@left is not none or @present.book.kicks_begun() > 0)

  @can_undo_restart() or not @present.before_kicks.is_empty()
}

pub fn Session.undo(edit self) {
  // A walk that was left comes back just as it was, with its mission, its log and its kicks.
  claim if not old @present.is_under_way and old @real_walk() is some(walk) {
    identical(self, Session { present: walk })
  }

  // Otherwise it takes back exactly one kick that she made or is scrambling to make, or does
  // nothing.
  spec kicks = old @present.book.kicks_begun()
  claim if old @left is none {
    if kicks > 0 { @present.book.kicks_made() == kicks - 1 } else { identical(self, old self) }
  }

  if @left.take() is some(walk) {
    @present = walk
  } else if @present.before_kicks.pop() is some(earlier) {
    @present.book = earlier
  }
}
