import widgets/toasts
import ./game
import ./instruments { ForecastCard, Gauges }
import ./stage { Stage }

view Page() {
  <main class="game dark">
    <header>
      <h1>"Behind the " <span>"Water Tanks"</span></h1>
    </header>
    <Stage/>
    <aside>
      <hgroup>
        <h2>"{Int(game.shift) + 1}. {game.shift.title}"</h2>
        <p class="briefing">{game.shift.briefing}</p>
      </hgroup>
      <ForecastCard/>
      <Gauges/>
    </aside>
    <toasts.ToastList/>
  </main>
}
