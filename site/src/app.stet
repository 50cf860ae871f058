import widgets/toasts
import widgets/tooltips
import ./commands { Toolbar }
import ./game
import ./instruments { ForecastCard, Gauges }
import ./keyboard
import ./mission_log { MissionLog }
import ./stage { Stage }

view Page() {
  <main class="game dark" on.keydown={keyboard.press(event)} on.keyup={keyboard.release(event)}>
    <header>
      <h1>"Behind the " <span>"Water Tanks"</span></h1>
    </header>
    <Stage/>
    <aside>
      <hgroup>
        <h2>"{Int(game.shift) + 1}. {game.shift.title}"</h2>
        <p class="briefing">{game.shift.briefing}</p>
      </hgroup>
      if game.shows_log {
        <MissionLog/>
      } else {
        <ForecastCard/>
        <Gauges/>
      }
    </aside>
    <Toolbar/>
    <tooltips.Tooltips/>
    <toasts.ToastList/>
  </main>
}
