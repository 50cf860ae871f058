// Finds room for the words in the picture. lettering.stet writes them there.
import ../rules/forecast { Burst }
import ../rules/logbook { Logbook }
import ../rules/lookahead { Flight }
import ../rules/vector { Vector }
import ../rules/walk { Site, Walk, edge }
import ../wording
import ./camera { meters_across }
import ./dial
import ./guides
import ./layout { Label, Patch, Ruler }
import ./sites
import ./trail

pub const name_tag = "You"
const name_tag_offset = Vector(-4.8, -4.8)

// Where an arc's class letter and its number go.
pub data Tag { letter: Patch, number: Patch }

// Where the words go in one frame.
pub data Labels {
  // There's one for each of the mission's bursts.
  tags: List<Tag>,
  names: List<(Site, Label)>,
  // The log's chart has neither of these, and she only has a name tag before the clock has run.
  caption: Patch? = none,
  name_tag: Patch? = none,
}

// The caption has its room whether or not it shows, so that picking a burst moves no name.
pub fn in_play<R: Ruler>(ruler: R, walk: Walk, flight: read Flight?) -> Labels {
  tags = tags_of(ruler, walk)
  arcs = taken_by_arcs(walk, tags)
  caption = caption_room(ruler, arcs)
  var taken = guides.taken_by(walk, flight) + arcs + [caption], her_tag: Patch? = none
  if walk.tick() == 0 {
    room = Patch { center: walk.her_place() + name_tag_offset, size: ruler.size_of(name_tag) }
    her_tag = room

    // The square takes in the line from the tag toward her.
    taken += [room, Patch.square(room.center, 5.0)]
  }

  Labels { tags, names: names_clear_of(ruler, walk, taken), caption, name_tag: her_tag }
}

// The names make room for the whole walk, so that they stay put during the replay.
pub fn on_chart<R: Ruler>(ruler: R, book: Logbook, replayed: Walk) -> Labels {
  tags = tags_of(ruler, replayed)
  taken = trail.taken_by(book) + taken_by_arcs(replayed, tags)
  Labels { tags, names: names_clear_of(ruler, replayed, taken) }
}

fn tags_of<R: Ruler>(ruler: R, walk: Walk) -> List<Tag> {
  walk.mission.forecast.bursts.map(burst => tag_of(ruler, walk, burst))
}

// Words take more meters on a small screen, so there the two slide apart along the dial.
fn tag_of<R: Ruler>(ruler: R, walk: Walk, burst: Burst) -> Tag {
  claim not result.number.overlaps(result.letter)

  middle = dial.middle_angle(walk, burst)
  (center, onward) = (Vector.polar(edge + 2.6, middle), Vector.polar(1.0, middle).quarter_turned())
  var letter = Patch { center, size: ruler.size_of(burst.class.letter) }
  var number = Patch {
    center: center - onward * 2.55,
    size: ruler.size_of("{walk.mission.forecast.number_of(burst)}"),
  }

  while number.overlaps(letter) {
    letter.center += onward * 0.1
    number.center -= onward * 0.1
  }

  Tag { letter, number }
}

fn taken_by_arcs(walk: Walk, tags: [Tag]) -> List<Patch> {
  dial.taken_by(walk) + tags.map(tag => tag.letter) + tags.map(tag => tag.number)
}

// The caption goes in a corner, of the square that every screen shows or else of the whole canvas.
// On a small screen it reaches the dial, so it takes one where there's no arc.
fn caption_room<R: Ruler>(ruler: R, arcs: [Patch]) -> Patch {
  // The first line is the longest, and is as long for any burst.
  lines = wording.caption(8, none)
  line = ruler.size_of(lines[0])
  size = Vector(line.x, F64(lines.size) * line.y)
  square = Vector(meters_across - 2.0, meters_across - 2.0)
  rooms = [square, ruler.canvas_size()].flat_map(frame => {
    Vector { x, y } = (frame - size) / 2.0
    [(-x, -y), (x, -y), (-x, y), (x, y)].map(at => Patch { center: Vector(at.0, at.1), size })
  })

  rooms.min_by(room => arcs.count(arc => arc.overlaps(room))) else panic("there are eight corners")
}

// Each name stays in sight, and moves aside for whatever is taken, for the sites and for the other
// names.
fn names_clear_of<R: Ruler>(ruler: R, walk: Walk, take taken: List<Patch>) -> List<(Site, Label)> {
  every_site = walk.sites()
  taken += every_site.map(site => sites.room_of(site)) + out_of(ruler.canvas_size())
  every_site.map(site => {
    other_places = every_site.filter(other => other != site).map(other => other.place)
    label = layout.room_beside(site.place, ruler.size_of(site.name), taken, other_places)
    taken.push(label.room)
    (site, label)
  })
}

// All round the canvas.
fn out_of(sight: Vector) -> List<Patch> {
  [(1.5, 0.0), (-1.5, 0.0), (0.0, 1.5), (0.0, -1.5)].map(((across, down)) => {
    Patch { center: Vector(across * sight.x, down * sight.y), size: sight * 2.0 }
  })
}
