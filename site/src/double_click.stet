// Makes a double click or tap act once, where a second would cost the player something.
import browser
import ./rules/vector { Vector }

const longest_gap_ms = 500.0

// A finger doesn't come down on quite the same pixel twice.
const same_spot_pixels = 24.0

// It's timed by when it happened, and not when it was heard, since a long jump holds up the page.
data Click { pixel: Vector, time_ms: F64 }

// The click whose repeats are being dropped, until there's a press that isn't one.
var first: Click? = none

// Whether the latest press was one of those.
var is_repeating = false

// From now on, a quick press on the same spot counts as part of this click.
pub fn act_once(event: PointerEvent) {
  // Enter and Space make clicks too, but with a count of 0.
  if event.click_count == 0 and not event.touch { return }
  @first = Click { pixel: Vector(event.client_x, event.client_y), time_ms: event.time_stamp }
}

pub fn is_repeat(press: PointerEvent) -> Bool {
  click = @first else return false
  press.time_stamp - click.time_ms <= longest_gap_ms
    and click.pixel.distance_to(Vector(press.client_x, press.client_y)) <= same_spot_pixels
}

// This hears every press that's not in a dialog. A repeat mustn't even move the focus.
pub fn press(event: PointerEvent) {
  @is_repeating = is_repeat(event)
  if @is_repeating { event.prevent_default() } else { @first = none }
}

// The first click may have uncovered any button, so a repeat's click is stopped on its way down.
task drop_repeats {
  window.on_pointerdown(_ => @is_repeating = false, capture: true)
  window.on_click(
    event => if @is_repeating and event.detail > 0 { event.stop_propagation() },
    capture: true,
  )

  await until false
}
