import ../rules/missions { Shift }
import ./layout { canvases, size_on }

test "on any screen, the picked burst's caption is in sight and covers no arc, number or letter" {
  (walk, canvas) = (Walk(each(Shift.all).mission()), each(canvases))
  room = caption_room(walk, canvas.sight(), words => size_on(canvas, words))
  expect dial.taken_by(walk, words => size_on(canvas, words)).all(arc => not arc.overlaps(room))
  expect 2.0 * room.center.x.abs() + room.size.x < canvas.sight().x + 0.01
  expect 2.0 * room.center.y.abs() + room.size.y < canvas.sight().y + 0.01
}
