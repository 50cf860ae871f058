// The mouse, or a finger, on the canvas.
import ./drawing/camera { Camera }
import ./game
import ./rules/vector { Vector }

fn place_of(event: PointerEvent) -> Vector {
  Camera { width: event.width, height: event.height }.place_at(event.x, event.y)
}

pub fn release(event: PointerEvent) {
  if game.walk.hold_near(place_of(event)) is some(hold) { game.give(:crawl(hold)) }
}
