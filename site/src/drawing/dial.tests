import ../rules/missions { Shift }
import ./camera { Camera }
import ./layout { canvases, size_on }

test "an arc's number is clear of its letter, in The Big One in a window of 568 by 270" {
  walk = Walk(Shift.big_one.mission())
  for burst in walk.mission.forecast.bursts {
    tag = tag_of(walk, burst, words => size_on(Camera { width: 280.0, height: 206.0 }, words))
    expect not tag.number.overlaps(tag.letter)
  }
}

test "on any screen, every number and letter is in sight, covers no other, and picks its burst" {
  (walk, canvas) = (Walk(each(Shift.all).mission()), each(canvases))
  var seen = List<Patch>()
  for burst in walk.mission.forecast.bursts {
    tag = tag_of(walk, burst, words => size_on(canvas, words))
    for room in [tag.letter, tag.number] {
      expect seen.all(other => not other.overlaps(room))
      expect burst_near(walk, room.center) == burst

      // The ink is at most 11 pixels across, of the 14 that it has with its outline.
      reach = Vector(room.center.x.abs(), room.center.y.abs()) + room.size * (5.5 / 14.0)
      expect max(reach.x, reach.y) <= 45.0
      seen.push(room)
    }
  }
}
