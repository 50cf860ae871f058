// What opens over the game. The walk is paused meanwhile.
import icons { Icon }
import widgets/dialog
import ./clock
import ./commands
import ./double_click
import ./help { Help }
import ./mission_list { MissionList }

pub table Topic | title: Str {
  missions      | "Missions"
  help          | "How to play"
}

var topic: Topic? = none
pub live is_open = @topic is not none

pub fn open(chosen: Topic) {
  clock.interrupt()
  @topic = chosen
}

pub view OpenDialog() {
  shown = @topic else return

  // Whatever click closes it, the next would land on the game. The dialog's own `on.click` comes
  // after the handler that closed it, be that a button's or `on.close`.
  <dialog.Dialog
    aria-label={shown.title}
    on.close={@topic = none}
    on.click={if @topic is none { double_click.act_once(event) }}
  >
    <div class="row">
      <h2>{shown.title}</h2>
      <button class="ghost icon end" aria-label="Close" on.click={@topic = none}>
        <Icon name={icons.x}/>
      </button>
    </div>
    match shown {
      :help => <Help/>
      :missions => <MissionList
        on.choose={
          commands.start_over(value)
          @topic = none
        }
      />
    }
  </dialog.Dialog>
}
