// What the toolbar's buttons and the keyboard's shortcuts do.
import icons { Icon }
import widgets/shortcuts
import ./aim
import ./clock
import ./double_click
import ./game
import ./mid_drag
import ./mission_log
import ./pointer
import ./rules/missions { Shift }

pub table Command | label: Str                     | keys: Str {
  kick            | "Aim a kick, and then make it" | "k"
  cancel          | "Stop aiming"                  | "escape"
  pause           | "Pause or play"                | "p"
  hurry           | "Fast forward"                 | "f"
  wait_out        | "Jump to the end of the burst" | "w"
  undo            | "Undo a kick or a restart"     | "z"
  restart         | "Start over"                   | "r"
  log             | "Mission log"                  | "l"
}

pub fn all() -> List<shortcuts.Command<Command>> {
  Command.all.map(id => shortcuts.Command { id, label: id.label, keys: id.keys })
}

// This goes for a command's button and its key alike.
fn is_enabled(command: Command) -> Bool {
  match command {
    :pause => not mission_log.is_showing
    :hurry | :log => game.ending is none
    :wait_out => game.can_wait_out
    :undo => game.can_undo
    :kick | :cancel | :restart => true
  }
}

pub fn run(command: Command) {
  if not is_enabled(command) { return }
  match command {
    :kick => aim.raise_or_kick()
    :cancel => aim.lower()
    :pause => clock.toggle_pause()
    :hurry => clock.toggle_hurry()
    :wait_out => game.wait_out()
    :undo => game.undo()
    :log => mission_log.toggle()
    :restart => start_over(game.shift)
  }

  // If that ended an aim, then the drag that began it mustn't go on to kick.
  if not aim.is_raised { pointer.cancel() }
}

// A press on the old walk's station mustn't end as an order in the new one, or Z would have nothing
// to bring back.
pub fn start_over(shift: Shift) {
  game.start_over(shift)
  pointer.cancel()
}

// A second click on these would skip another burst, or go on to take back a kick.
fn is_costly_to_repeat(command: Command) -> Bool {
  command == :wait_out or (command == :undo and game.can_undo_restart)
}

fn click(command: Command, event: PointerEvent) {
  if is_costly_to_repeat(command) { double_click.act_once(event) }
  run(command)
}

pub view Toolbar() {
  <footer class="tools">
    <Tool command={:pause}>
      <Icon name={if clock.is_paused { icons.play } else { icons.pause }}/>
      if clock.is_paused { "Play" } else { "Pause" }
    </Tool>
    <Tool command={:hurry} aria-pressed={clock.is_hurried}>
      <Icon name={icons.fast_forward}/>"Faster"
    </Tool>
    <Tool command={:wait_out} lifts={:any_finger}>
      <Icon name={icons.skip_forward}/>"Wait it out"
    </Tool>
    <Tool command={:undo}>
      <Icon name={icons.undo_2}/>
      if game.can_undo_restart { "Undo restart" } else { "Undo kick" }
    </Tool>
    <Tool command={:restart}><Icon name={icons.rotate_ccw}/>"Restart"</Tool>
    <Tool command={:log} aria-pressed={mission_log.is_showing}>
      <Icon name={icons.route}/>"Log"
    </Tool>
  </footer>
}

view Tool(command: Command, lifts: mid_drag.Lifts = :no_pointer, children: view(), ...button) {
  <mid_drag.Button
    lifts={lifts}
    class="ghost"
    data-tip={command.label}
    data-tip-keys={command.keys.upper_ascii()}
    data-tip-side="top"
    disabled={not is_enabled(command)}
    on.act={click(command, value)}
    ...
  >
    children()
  </mid_drag.Button>
}
