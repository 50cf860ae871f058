// The arrow keys crawl, or adjust a kick that's being aimed. A number picks a burst, and the other
// keys are commands.
import browser
import math { tau }
import widgets/shortcuts
import ./aim
import ./clock
import ./commands
import ./dialogs
import ./game
import ./mission_log
import ./pointer
import ./rules/vector { Vector }
import ./steering

const turn_per_press = tau / 72.0
const speed_per_press = 0.25

var listener = shortcuts.Listener()

live burst_keys = game.walk.mission.forecast.bursts.map(burst => {
  number = game.walk.mission.forecast.number_of(burst)
  shortcuts.Command { id: burst, label: "Pick burst {number}", keys: "{number}" }
})

table direction_of(key: Str) -> Vector? {
  "ArrowLeft"  => Vector { x: -1.0 }
  "ArrowRight" => Vector { x: 1.0 }
  "ArrowUp"    => Vector { y: -1.0 }
  "ArrowDown"  => Vector { y: 1.0 }
  else         => none
}

pub fn press(event: KeyEvent) {
  if @listener.press(event, commands.all()) is some(command) {
    // Escape has had its turn in `stop_aiming_on_escape`. Here it's only kept from the browser.
    if not event.repeat and command != :cancel { commands.run(command) }
    return
  }

  if @listener.press(event, @burst_keys) is some(burst) {
    if not event.repeat { game.pick(burst) }
    return
  }

  arrow = direction_of(event.key) else return
  if event.alt or event.ctrl or event.meta or mission_log.is_showing { return }
  event.prevent_default()
  if aim.is_raised {
    aim.adjust(arrow.x * turn_per_press, -arrow.y * speed_per_press)
  } else {
    // A key that has been down since an aim, the log or a dialog mustn't start a stopped clock.
    if event.repeat and clock.is_paused { return }
    steering.press(arrow)
  }
}

pub fn release(event: KeyEvent) {
  if direction_of(event.key) is some(arrow) { steering.release(arrow) }
}

// This alone acts on Escape. A tooltip that's showing would keep that key from `press`, so it's
// captured on its way down, before a tooltip or a dialog hears it.
task stop_aiming_on_escape {
  window.on_keydown(
    event => if event.key == "Escape" and not event.repeat and not dialogs.is_open {
      commands.run(:cancel)
    },
    capture: true,
  )

  await until false
}

// A key or a button that's let go in another window is never reported.
task let_go_on_blur {
  loop {
    await Window.wait_for(["blur"])
    steering.release_all()
    pointer.cancel()
    clock.interrupt()
  }
}
