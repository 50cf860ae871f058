import random
import test_tabs { css, wait }
import ./player { click_on, drag_by, kick_by, open_game, open_on_a_tank, text_of }
import ./rules/vector { Vector }

with test_tabs

test "the clock can be hurried, paused and started over" {
  tab = open_game()
  tab.click("Faster")
  click_on(tab, Vector(0.0, 8.0))
  wait(2s)
  tab.click("Pause")
  wait(1s)
  expect text_of(tab, ".countdown") == "14.0 s"
  tab.click("Restart")
  wait(1s)
  expect text_of(tab, ".countdown") == "20.0 s"
  expect tab.attribute("Faster", "aria-pressed") == "false"
}

test "undoing a kick goes back to the moment before it, and waits there" {
  set_time_limit(2m)
  tab = open_on_a_tank()
  drag_by(tab, Vector(9.0, 6.0))
  promised = text_of(tab, ".verdict")
  tab.pointer_up()
  wait(2s)
  tab.click("Undo kick")
  tab.press("z")
  wait(1s)
  expect text_of(tab, ".countdown") == "12.0 s" and tab.is_disabled("Undo kick")
  drag_by(tab, Vector(9.0, 6.0))
  expect text_of(tab, ".verdict") == promised
}

test "a hidden tab doesn't use up her air" {
  tab = open_game()
  click_on(tab, Vector(0.0, 8.0))
  wait(1s)
  tab.hide()
  wait(1m)
  tab.show()
  wait(250ms)
  expect text_of(tab, ".air") == "Air 1:59"
}

test "P does nothing while the log is open" {
  set_time_limit(2m)
  is_running = each(false, true)
  tab = open_game()
  if is_running { tab.click("Play") }
  for key in ["l", "p", "l"] { tab.press(key) }
  wait(2s)
  expect text_of(tab, ".countdown") == if is_running { "18.0 s" } else { "20.0 s" }
}

fn button_of(command: Command) -> Text {
  css(".tools [data-tip-keys='{command.keys.upper_ascii()}']")
}

// All that the page says after each command. A click on a disabled button does nothing.
fn shown_after(commands: [Command], is_over: Bool, uses_keys: Bool) -> List<Text> {
  tab = open_game()
  if is_over {
    tab.press("f")
    click_on(tab, Vector(17.0, 0.0))
    wait(2750ms)
    kick_by(tab, Vector(-10.0, -20.0))
    wait(4s)
    expect text_of(tab, ".outcome") == "Drifted away"
  }

  var shown = List<Text>()
  for command in commands {
    if tab.is_visible(css(".replay")) { tab.type("Replay", "0") }
    if uses_keys {
      tab.press(command.keys)
    } else if tab.is_enabled(button_of(command)) {
      tab.click(button_of(command))
    }

    // Any sooner, another click on these two would be part of a double click.
    wait(if command is :wait_out | :undo { 750ms } else { 250ms })
    shown.push(text_of(tab, "aside, .radio, .tools") + text_of(tab, ".tools [aria-pressed=true]"))
  }

  tab.close()
  shown
}

test "a key does just what its button does, and nothing when that's disabled" {
  set_time_limit(4m)
  is_over = each(false, true)

  // Every button is tried as the walk stands, and then in a drawn order.
  var dice = random.new(each(1, 2))
  buttons: List<Command> = [:log, :pause, :hurry, :wait_out, :undo, :restart]
  commands = buttons + List.filled_by(20, _ => buttons[dice.below(buttons.size)])
  by_buttons = shown_after(commands, is_over, false)
  for index, shown in shown_after(commands, is_over, true) { expect shown == by_buttons[index] }
}
