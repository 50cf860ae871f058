// The arrow keys crawl, or adjust a kick that's being aimed. A number picks a burst, and the other
// keys are commands.
import browser
import math { tau }
import widgets/shortcuts
import ./commands
import ./dialogs
import ./game
import ./pointer
import ./rules/vector { Vector }

const turn_per_press = tau / 72.0
const speed_per_press = 0.25

var listener = shortcuts.Listener()
var held_arrows: List<Vector> = []

live burst_keys = game.walk.mission.forecast.bursts.map(burst => {
  number = game.walk.mission.forecast.number_of(burst)
  shortcuts.Command { id: burst, label: "Pick burst {number}", keys: "{number}" }
})

table direction_of(key: Str) -> Vector? {
  "ArrowLeft"  => Vector { x: -1.0 }
  "ArrowRight" => Vector { x: 1.0 }
  "ArrowUp"    => Vector { y: -1.0 }
  "ArrowDown"  => Vector { y: 1.0 }
  else         => none
}

pub fn press(event: KeyEvent) {
  if @listener.press(event, commands.all()) is some(command) {
    if not event.repeat { commands.run(command) }
    return
  }

  if @listener.press(event, @burst_keys) is some(burst) {
    if not event.repeat { game.pick(burst) }
    return
  }

  arrow = direction_of(event.key) else return
  if event.alt or event.ctrl or event.meta or game.shows_log { return }
  event.prevent_default()
  if game.aim is not none {
    game.adjust_aim(arrow.x * turn_per_press, -arrow.y * speed_per_press)
  } else if not @held_arrows.has(arrow) {
    // A key that has been down since an aim, the log or a dialog mustn't start a stopped clock.
    if event.repeat and game.is_paused { return }
    @held_arrows.push(arrow)
    steer()
    game.set_off()
  }
}

pub fn release(event: KeyEvent) {
  arrow = direction_of(event.key) else return
  @held_arrows.retain(other => other != arrow)
  steer()
}

fn steer() {
  var heading = Vector {}
  for arrow in @held_arrows { heading += arrow }
  game.set_heading(heading)
}

// A tooltip that's showing keeps Escape from `press`, so this hears it first.
task stop_aiming_on_escape {
  window.on_keydown(
    event => if event.key == "Escape" and not event.repeat and not dialogs.is_open {
      commands.run(:cancel)
    },
    capture: true,
  )

  await until false
}

// A key or a button that's let go in another window is never reported.
task let_go_on_blur {
  loop {
    await Window.wait_for(["blur"])
    @held_arrows = []
    steer()
    pointer.cancel()
    game.pause()
  }
}
