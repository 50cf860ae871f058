// The mouse, or a finger, on the canvas. A click crawls or picks a burst, and a drag aims a kick.
import ./aim
import ./double_click
import ./drawing/camera { Camera }
import ./drawing/dial
import ./game
import ./rules/vector { Vector }

// A press that strays fewer pixels than this is still a click.
const click_tolerance = 14.0

// The speed of a kick, for each meter of the picture that's dragged across.
const speed_per_meter = 0.4

data Press { id: Int, pixel: Vector, is_finger: Bool, is_drag: Bool = false }

var held: Press? = none

// The place on board that the mouse is resting over.
pub var hover: Vector? = none

pub live has_finger_down = @held?.is_finger else false

fn camera_of(event: PointerEvent) -> Camera { Camera { width: event.width, height: event.height } }

pub fn press(event: PointerEvent) {
  if double_click.is_repeat(event) { return }
  if @held is some(first) and first.id != event.id { return }
  cancel()
  if event.button == 0 {
    @held = Press { id: event.id, pixel: Vector(event.x, event.y), is_finger: event.touch }
  }
}

pub fn move(event: PointerEvent) {
  pressed = @held else {
    @hover = camera_of(event).place_at(event.x, event.y)
    return
  }

  dragged = Vector(event.x, event.y) - pressed.pixel
  if event.id == pressed.id and (pressed.is_drag or dragged.length() > click_tolerance) {
    @held = Press { ..pressed, is_drag: true }
    aim.raise(dragged * (speed_per_meter / camera_of(event).pixels_per_meter()))
  }
}

pub fn release(event: PointerEvent) {
  pressed = @held else return
  if event.id != pressed.id { return }
  @held = none
  place = camera_of(event).place_at(event.x, event.y)
  if pressed.is_drag {
    aim.make_kick()
  } else if game.walk.hold_near(place) is some(hold) {
    game.give(:crawl(hold))
  } else if dial.burst_near(game.walk, place) is some(burst) {
    game.pick(burst)
  }
}

pub fn leave() { @hover = none }

// Calls off the gesture, so that letting go does nothing.
pub fn cancel() {
  @held = none
  @hover = none
  aim.lower()
}
