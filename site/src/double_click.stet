// Makes a double click or tap act once, where a second would cost the player something.
//
// The first click's handler calls `act_once`. Those that do are Wait it out, Undo restart, and any
// click that closes a dialog. A repeat is then dropped in three steps, in this order:
//
// 1. If it's on the station, that hears the press first, asks `is_repeat`, and ignores it.
// 2. The press bubbles up to the page, where `note_press` keeps it from moving the focus.
// 3. The browser makes a click of it, which `drop_repeats` stops before any button hears it.
//
// A press in a dialog doesn't bubble out of it, so it's never a repeat.
import browser
import ./dialogs
import ./rules/vector { Vector }

const longest_gap_ms = 500.0

// A finger doesn't come down on quite the same pixel twice.
const same_spot_pixels = 24.0

// It's timed by when it happened, and not when it was heard, since a long jump holds up the page.
data Click { pixel: Vector, time_ms: F64 }

// The click whose repeats are being dropped, until there's a press that isn't one.
var first: Click? = none

// Whether the latest press outside a dialog was one of those. A click goes by when its press began.
var was_repeat = false

// From now on, a quick press on the same spot counts as part of this click.
pub fn act_once(event: PointerEvent) {
  // Enter and Space make clicks too, but with a count of 0.
  if event.click_count == 0 and not event.touch { return }
  @first = Click { pixel: Vector(event.client_x, event.client_y), time_ms: event.time_stamp }
}

pub fn is_repeat(press: PointerEvent) -> Bool {
  click = @first else return false
  press.time_stamp - click.time_ms <= longest_gap_ms
    and click.pixel.distance_to(Vector(press.client_x, press.client_y)) <= same_spot_pixels
}

pub fn note_press(press: PointerEvent) {
  @was_repeat = is_repeat(press)
  if @was_repeat { press.prevent_default() } else { @first = none }
}

// The first click may have uncovered any button, so this captures every click on its way down. One
// from a key or in a dialog had no press that was noted, so `was_repeat` says nothing about it.
task drop_repeats {
  window.on_click(
    click => if @was_repeat and click.detail > 0 and not dialogs.is_open {
      click.stop_propagation()
    },
    capture: true,
  )

  await until false
}
