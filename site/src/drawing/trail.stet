// Her path: dim where she was safe, and bright wherever she was exposed.
import ../rules/logbook { Entry, Logbook, Mark }
import ../rules/vector { Vector }
import ./layout { Patch }
import ./pen { Pen, chalk, faded, night, suit }

const safe_path = "#5d84d8"
const exposed_path = "#fff3b0"

// While she's out, only her last few seconds trail behind her, but every burn stays.
pub fn draw_wake(pen: Pen, marks: [Mark]) {
  recent = marks[max(0, marks.size - 240)..]
  pen.line(places(recent, _ => true), "rgb(140 175 255 / 0.35)", 0.25)
  for place in places(marks, mark => mark.dose > 0) { pen.disc(place, 0.25, exposed_path) }
}

// The mission log's chart, which is laid over a dimmed picture of the station.
pub fn draw_chart(pen: Pen, marks: [Mark], entries: [Entry]) {
  pen.disc(Vector {}, pen.horizon + 1.0, faded(night, 0.55))
  pen.line(places(marks, _ => true), safe_path, 0.45)
  draw_kick_numbers(pen, marks, entries)
}

// The bright parts of the chart. These go on after her, or she'd hide any that she's still at.
pub fn draw_burns(pen: Pen, marks: [Mark]) {
  burns = places(marks, mark => mark.dose > 0)
  for place in burns { pen.disc(place, 0.95, suit) }
  for place in burns { pen.glow(place, 4.0, "255 170 70", 0.16) }
  for place in burns { pen.disc(place, 0.6, exposed_path) }
}

// What no name may cover: the burns and the brightest of their glow, the kicks' numbers, and her.
pub fn taken_by(book: Logbook) -> List<Patch> {
  burns = places(book.marks, mark => mark.dose > 0)
  kicks = book.entries.filter(entry => entry.event is :kicked(_, _, _))
  burns.map(place => Patch.square(place, 3.6))
    + kicks.map(kick => Patch.square(book.marks[kick.tick].position, 2.6))
    + [Patch.square(book.walk.her_place(), 3.6)]
}

fn draw_kick_numbers(pen: Pen, marks: [Mark], entries: [Entry]) {
  kicks = entries.filter(entry => entry.event is :kicked(_, _, _) and entry.tick < marks.size)
  for index, kick in kicks {
    place = marks[kick.tick].position
    pen.disc(place, 1.2, night)
    pen.stroke(safe_path, 0.2)
    pen.label("{index + 1}", place, chalk)
  }
}

// Where the chosen marks are, leaving out any that's too near the one before to be told from it.
fn places(marks: [Mark], is_chosen: fn(Mark) -> Bool) -> List<Vector> {
  var found = List<Vector>()
  for mark in marks {
    is_apart = (found.last()?.distance_to(mark.position) else 1.0) > 0.25
    if is_apart and is_chosen(mark) { found.push(mark.position) }
  }

  found
}
