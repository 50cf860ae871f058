// Writes the picture's words, in the room that labels.stet found for them.
import ../rules/forecast { Burst }
import ../rules/vector { Vector }
import ../rules/walk { Walk }
import ./dial
import ./labels { Labels }
import ./pen { Pen, chalk, faded, night, picked }
import ./sites

pub fn draw_letters(pen: Pen, rooms: Labels, walk: Walk) {
  for index, burst in walk.mission.forecast.bursts {
    pen.label(burst.class.letter, rooms.tags[index].letter.center, dial.color_of(walk, burst))
  }
}

// Each arc that's not over has its burst's number beside its letter.
pub fn draw_numbers(pen: Pen, rooms: Labels, walk: Walk, picked_burst: Burst?) {
  for index, burst in walk.mission.forecast.bursts {
    if walk.tick() >= burst.end { continue }
    color = if burst == picked_burst { picked } else { chalk }
    pen.label("{index + 1}", rooms.tags[index].number.center, color)
  }
}

pub fn draw_caption(pen: Pen, rooms: Labels, lines: [Text]) {
  room = rooms.caption else return
  for index, words in lines {
    size = pen.size_of(words)
    inset = Vector(size.x / 2.0, size.y * (F64(index) + 0.5))
    pen.label(words, room.center - room.size / 2.0 + inset, picked)
  }
}

// Points her out, for a player who has just arrived.
pub fn draw_name_tag(pen: Pen, rooms: Labels, walk: Walk) {
  room = rooms.name_tag else return
  her = walk.her_place()
  pen.line([her + Vector(-1.8, -1.8), her + Vector(-3.6, -3.6)], chalk, 0.15)
  pen.label(labels.name_tag, room.center, chalk)
}

pub fn draw_names(pen: Pen, rooms: Labels) {
  for (site, label) in rooms.names {
    pen.label(site.name, label.room.center, sites.color_of(site.status))
  }
}

// Each goes from a name that needs one to the rim of its site, over a dark outline.
pub fn draw_lines(pen: Pen, rooms: Labels) {
  for (site, label) in rooms.names {
    if not label.is_joined { continue }
    end = label.room.edge_toward(site.place)
    ends = [site.place + (end - site.place).unit() * sites.ring_radius, end]
    pen.line(ends, faded(night, 0.4), 2.5 * pen.pixel)
    pen.line(ends, sites.color_of(site.status), 1.2 * pen.pixel)
  }
}
