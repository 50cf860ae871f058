// Behind the Water Tanks: a game of kicks, shadows and solar flares.
import icons { Icon }
import widgets/toasts
import widgets/tooltips
import ./burst_list { BurstList }
import ./clock
import ./commands { Toolbar }
import ./dialogs { OpenDialog }
import ./double_click
import ./game
import ./help { Legend }
import ./instruments { ForecastCard, Radio, Repairs, Vitals }
import ./keyboard
import ./mission_list { Medals }
import ./mission_log { MissionLog }
import ./pointer
import ./progress
import ./sound
import ./stage { Stage }
import ./wording

// An order starts the clock, so one only comes from a command, a key going down, a click or a drag
// on the station, or a held key while the clock is already running.
claim never uses game.give except [commands.run, keyboard.press, pointer.release, clock.run_tick]

// Every way of starting over also calls off a press on the station.
claim never uses game.start_over except [commands.start_over]

view Page() {
  <main
    class="game dark"
    on.keydown={keyboard.press(event)}
    on.keyup={keyboard.release(event)}
    on.pointerdown={double_click.note_press(event)}
  >
    <Masthead/>
    <Stage/>
    <Radio/>
    <Panel/>
    <Toolbar/>
    <OpenDialog/>
    <tooltips.Tooltips/>
    <toasts.ToastList/>
  </main>
}

view Masthead() {
  <header>
    <h1>"Behind the " <span>"Water Tanks"</span></h1>
    <nav>
      <button class="small" on.click={dialogs.open(:missions)}>
        <Icon name={icons.orbit}/><span>"Missions"</span>
      </button>
      <button class="small" on.click={dialogs.open(:help)}>
        <Icon name={icons.book_open}/><span>"How to play"</span>
      </button>
      <button
        class="small icon"
        aria-label="Sound"
        aria-pressed={sound.is_on}
        on.click={sound.toggle()}
      >
        <Icon name={if sound.is_on { icons.volume_2 } else { icons.volume_x }}/>
      </button>
    </nav>
  </header>
}

view Panel() {
  // The key starts the log at its top, however far the list of bursts was scrolled.
  <aside key={mission_log.is_showing}>
    <hgroup>
      <h2>{wording.title(game.shift)}</h2>
      <p>{game.shift.blurb}</p>
    </hgroup>
    if mission_log.is_showing {
      <MissionLog/>
    } else {
      <ForecastCard/>
      <Vitals/>
      <BurstList/>
      <Repairs/>
      <Medals score={progress.best(game.shift)} par={game.walk.mission.par}/>
      <Legend/>
    }
  </aside>
}
