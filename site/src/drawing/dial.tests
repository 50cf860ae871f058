import ../rules/missions { Shift }
import ./camera { Camera }
import ./layout { size_on }

test "an arc's number is clear of its letter, in The Big One in a window of 568 by 270" {
  walk = Walk(Shift.big_one.mission())
  for burst in walk.mission.forecast.bursts {
    tag = tag_of(walk, burst, words => size_on(Camera { width: 280.0, height: 206.0 }, words))
    expect not tag.number.overlaps(tag.letter)
  }
}
