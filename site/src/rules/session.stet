// The walk that's being played, what can be undone, and the burst that's being looked at.
import ./astronaut { Order, Refusal }
import ./forecast { Burst }
import ./logbook { Logbook }
import ./missions { Shift }

// One go at a mission.
pub data Attempt {
  shift: Shift,
  book: Logbook,
  // The logbook as it was before each kick was ordered. One that was called off stays, since
  // undoing the kick that replaced it finds her scrambling to make it again.
  before_kicks: List<Logbook> = [],
  // Whether she has taken an order or the clock has run.
  is_under_way: Bool = false,
}

// Whether no kick was begun without the logbook being put by first.
spec fn misses_no_kick(before_kicks: [Logbook], book: Logbook) -> Bool {
  book.kicks_begun() <= most_kicks(before_kicks, before_kicks.size)
    and every i, before in before_kicks { before.kicks_begun() <= most_kicks(before_kicks, i) }
}

// The most kicks that she can have begun, after the first `orders` were given.
spec fn most_kicks(before_kicks: [Logbook], orders: Int) -> Int {
  if 0 < orders <= before_kicks.size { before_kicks[orders - 1].kicks_made() + 1 } else { 0 }
}

fn Attempt.new(shift: Shift) -> Attempt { Attempt { shift, book: Logbook(shift.mission()) } }

// Which of `before_kicks` led to the latest kick that she made or is scrambling to make.
fn Attempt.latest_kick(self) -> Int? {
  kicks = @book.kicks_begun()
  @before_kicks.find_last_where(before => before.kicks_made() < kicks)
}

pub type Session {
  pub readonly present: Attempt,
  // The walk that was left by starting over, for as long as it can be brought back.
  left: Attempt? = none,
  // A burst after the present or next one, whose shelter the player has asked to see.
  pub readonly picked: Burst? = none,
}
  claim if @left is some(left) { left.is_under_way and not @present.is_under_way }
  claim misses_no_kick(@present.before_kicks, @present.book)
  claim if @left is some(left) { misses_no_kick(left.before_kicks, left.book) }
  // A walk that isn't under way has nothing to lose.
  claim @present.is_under_way
    or (@present.book.walk.tick() == 0 and @present.before_kicks.is_empty())

// The latest walk that got under way.
spec fn Session.real_walk(self) -> Attempt? {
  if @present.is_under_way { @present } else { @left }
}

pub fn Session.new(shift: Shift) -> Session { Session { present: Attempt(shift) } }

pub fn Session.start_over(edit self, shift: Shift) {
  claim @present.shift == shift and not @present.is_under_way and @picked is none

  // Starting over never loses a walk, however many times it's done.
  claim identical(@real_walk(), old @real_walk())

  if @present.is_under_way { @left = @present }
  @present = Attempt(shift)
  @picked = none
}

fn Session.is_later(self, burst: Burst) -> Bool {
  @present.book.walk.mission.forecast.is_later(burst, @present.book.walk.tick())
}

pub fn Session.pick(edit self, burst: Burst) {
  // Looking changes nothing: not the walk, its log, or what can be undone.
  claim identical(self, Session { ..old self, picked: @picked })

  claim @picked
    == if @present.book.walk.tick() >= burst.end {
      old @picked
    } else if @is_later(burst) and old @picked != burst {
      some(burst)
    } else {
      none
    }

  if @present.book.walk.tick() >= burst.end { return }
  @picked = if @is_later(burst) and @picked != burst { burst } else { none }
}

pub fn Session.obey(edit self, order: Order) -> Refusal? {
  // The page plays through here, so the walk's own claims only cover it if this is all it does.
  claim identical(@present.book.walk, (old @present.book.walk).ordered(order))
  claim if result is none { @present.is_under_way } else { identical(self, old self) }
  claim @present.shift == old @present.shift and @picked == old @picked

  // Each kick that she's ordered to make puts the logbook by, just as it was.
  spec was = old @present
  claim if result is none and order is :kick(_) {
    identical(@present.before_kicks, was.before_kicks + [was.book])
  } else {
    identical(@present.before_kicks, was.before_kicks)
  }

  before: Logbook? = if order is :kick(_) { @present.book } else { none }
  if @present.book.obey(order) is some(refusal) { return refusal }
  if before is some(book) { @present.before_kicks.push(book) }
  @present.is_under_way = true
  @left = none
  none
}

pub fn Session.advance(edit self) {
  claim if old @present.book.walk.ending() is none {
    identical(@present.book.walk, (old @present.book.walk).advanced())
  }

  claim identical(@present, Attempt { ..old @present, book: @present.book, is_under_way: true })

  // A pick lasts until its burst becomes the next.
  claim @picked == if old @picked is some(burst) and @is_later(burst) { some(burst) } else { none }

  @present.book.advance()
  @present.is_under_way = true
  @left = none
  if @picked is some(burst) and not @is_later(burst) { @picked = none }
}

fn Session.tick(self) -> Int { @present.book.walk.tick() }

// The burst whose end a wait would jump to. There's none after the all clear.
pub fn Session.awaited(self) -> Burst? {
  spec walk = @present.book.walk
  spec next = walk.mission.forecast.bursts.first_where(burst => walk.tick() < burst.end)
  claim result == if next is not none and @picked is not none { @picked } else { next }

  match @present.book.walk.outlook() {
    :coming(burst) | :raging(burst) => @picked else burst
    :clear => none
  }
}

// The session after the clock has run this many ticks, with no orders.
spec fn Session.watched(self, ticks: Int) -> Session {
  opaque

  if ticks <= 0 { self } else { @watched(ticks - 1).advanced() }
}

fn Session.advanced(take self) -> Session {
  @advance()
  self
}

proof fn watches_one_more(first: Session, ticks: Int) {
  require ticks >= 0
  claim identical(first.watched(0), first)
  claim identical(first.watched(ticks + 1), first.watched(ticks).advanced())
}

// Runs the clock until that burst is over, or the walk is.
pub fn Session.wait_out(edit self) {
  spec was = old self
  spec start = was.tick()

  // The walk, its log, its path, its replay and what can be undone are just as if it was watched.
  claim @tick() >= start and identical(self, was.watched(@tick() - start))

  // It stops on the tick that the burst is over, or sooner just if the walk ends.
  claim if was.awaited() is some(burst) and start < burst.end {
    @tick() == burst.end or (@tick() < burst.end and @present.book.walk.ending() is not none)
  } else {
    @tick() == start
  }

  // It makes no kick that she wasn't already scrambling to make, and adds none to take back.
  claim @present.book.kicks_begun() == was.present.book.kicks_begun()
  claim identical(@present.before_kicks, was.present.before_kicks)

  // It costs no dose if the sun doesn't reach her on the way.
  claim @present.book.walk.dose == was.present.book.walk.dose
    or any n in 1..=@tick() - start { was.watched(n).present.book.walk.exposure() > 0 }

  proof watches_one_more(was, 0)
  burst = @awaited() else return
  while @tick() < burst.end and @present.book.walk.ending() is none {
    invariant start <= @tick() <= max(start, burst.end)
    invariant identical(self, was.watched(@tick() - start))
    invariant @present.book.kicks_begun() == was.present.book.kicks_begun()
    invariant identical(@present.before_kicks, was.present.before_kicks)
    invariant @present.book.walk.dose == was.present.book.walk.dose
      or any n in 1..=@tick() - start { was.watched(n).present.book.walk.exposure() > 0 }

    proof watches_one_more(was, @tick() - start)
    spec before = self
    @advance()
    prove identical(self, before.advanced()) and @tick() == before.tick() + 1
    prove identical(self, was.watched(@tick() - start))
    prove @present.book.walk.dose == before.present.book.walk.dose
      or @present.book.walk.exposure() > 0
  }
}

pub fn Session.can_undo_restart(self) -> Bool { @left is not none }

pub fn Session.can_undo(self) -> Bool {
  claim result == (@left is not none or @present.book.kicks_begun() > 0)

  @can_undo_restart() or @present.latest_kick() is not none
}

pub fn Session.undo(edit self) {
  // A walk that was left comes back just as it was, with its mission, its log and its kicks.
  claim if not old @present.is_under_way and old @real_walk() is some(walk) {
    identical(self, Session { present: walk })
  }

  // Otherwise it takes back exactly one kick that she made or is scrambling to make, or does
  // nothing.
  spec kicks = old @present.book.kicks_begun()
  claim if old @left is none {
    if kicks > 0 { @present.book.kicks_made() == kicks - 1 } else { identical(self, old self) }
  }

  // It goes back to a logbook that was put by, and keeps all that were put by before that one.
  claim if old @left is none and kicks > 0 {
    (was, kept) = (old @present, @present.before_kicks.size)
    kept < was.before_kicks.size and identical(@present, Attempt {
      ..was,
      book: was.before_kicks[kept],
      before_kicks: was.before_kicks[..kept],
    })
  }

  // A pick lasts through taking back a kick, and not through bringing back a walk.
  claim @picked == if old @left is none { old @picked } else { none }

  if @left.take() is some(walk) {
    @present = walk
    @picked = none
  } else if @present.latest_kick() is some(index) {
    @present.book = @present.before_kicks[index]
    @present.before_kicks.truncate(index)
  }
}
