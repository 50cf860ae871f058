// The walk that's being played, and what can be undone.
import ./astronaut { Order, Refusal }
import ./logbook { Logbook }
import ./missions { Shift }

// One go at a mission.
pub data Attempt {
  shift: Shift,
  book: Logbook,
  // The logbook as it was before each kick was ordered.
  before_kicks: List<Logbook> = [],
}

fn Attempt.new(shift: Shift) -> Attempt { Attempt { shift, book: Logbook(shift.mission()) } }

pub type Session { pub readonly present: Attempt }

pub fn Session.new(shift: Shift) -> Session { Session { present: Attempt(shift) } }

pub fn Session.start_over(edit self, shift: Shift) { @present = Attempt(shift) }

pub fn Session.obey(edit self, order: Order) -> Refusal? {
  // The page plays through here, so the walk's own claims only cover it if this is all it does.
  claim identical(@present.book.walk, (old @present.book.walk).ordered(order))

  before: Logbook? = if order is :kick(_) { @present.book } else { none }
  if @present.book.obey(order) is some(refusal) { return refusal }
  if before is some(book) { @present.before_kicks.push(book) }
  none
}

pub fn Session.advance(edit self) {
  claim if old @present.book.walk.ending() is none {
    identical(@present.book.walk, (old @present.book.walk).advanced())
  }

  @present.book.advance()
}

pub fn Session.can_undo(self) -> Bool { not @present.before_kicks.is_empty() }

pub fn Session.undo(edit self) {
  if @present.before_kicks.pop() is some(earlier) { @present.book = earlier }
}
