// The mission log: whether it's showing, its replay and its panel. Its chart is on the canvas.
import ./aim
import ./commands
import ./game
import ./mission_list { Medals }
import ./rules/logbook { Entry, Logbook }
import ./rules/medals { Score }
import ./rules/missions { Shift }
import ./rules/ticks
import ./wording

var is_open = false
pub live is_showing = @is_open or game.ending is not none

// Which of the logbook's snapshots is being replayed. It's none for the present.
var replay_position: Int? = none

pub live replayed = if @replay_position is some(position) and position < game.book.snapshots.size {
  game.book.snapshots[position]
} else {
  game.walk
}

pub fn toggle() {
  @is_open = not @is_open
  @replay_position = none
  aim.lower()
}

pub fn close() {
  @is_open = false
  @replay_position = none
}

pub view MissionLog() {
  <section class="log" aria-label="Mission log">
    <div class="forecast" class.raging={game.ending is some(ending) and ending != :home}>
      <h3>"Mission log"</h3>
      <p class="outcome">
        {game.ending.map(ending => wording.outcome(ending)) else "Still outside"}
      </p>
      <p class="totals">
        "{ticks.as_clock(game.walk.tick())} outside · {wording.dose(game.walk.dose)} · "
        {game.book.kicks_by(game.walk.tick()).with_noun("kick")}
      </p>
    </div>
    if game.ending is not none { <WhatNext/> }
    <Replay/>
    if game.book.entries.is_empty() { <p class="muted">"Nothing has happened yet."</p> }
    <ol class="entries">
      for i, entry in game.book.entries key i {
        <li
          class.later={entry.tick > @replayed.tick()}
          class.exposed={is_exposure(game.book, entry)}
        >
          <time>{ticks.as_clock(entry.tick)}</time>
          <div>{describe(game.book, entry)}</div>
        </li>
      }
    </ol>
  </section>
}

view WhatNext() {
  live score = Score.of(game.walk)

  if @score is not none { <Medals score={@score} par={game.walk.mission.par}/> }
  <div class="row">
    if @score is not none and Shift.all.get(Int(game.shift) + 1) is some(next) {
      <button class="primary" autofocus on.click={commands.start_over(next)}>"Next mission"</button>
    }
    <button class.primary={@score is none} on.click={commands.start_over(game.shift)}>
      "Try again"
    </button>
  </div>
}

view Replay() {
  live last = game.book.snapshots.size
  live position: Int = @replay_position else @last

  <label class="replay">
    <span>"Replay " <span class="muted">{ticks.as_clock(@replayed.tick())}</span></span>
    <input
      type="range"
      aria-label="Replay"
      min="0"
      max={@last}
      value={@position}
      on.input={@replay_position = value}
    />
    <small>"Her path is bright wherever she was exposed."</small>
  </label>
}

fn is_exposure(book: Logbook, entry: Entry) -> Bool {
  entry.event is :burst_began(burst) and book.dose_from(burst) > 0
}

fn describe(book: Logbook, entry: Entry) -> Text {
  match entry.event {
    :kicked(tank, push, recoil) => {
      speed = book.walk.her.body.speed_from(push).to_fixed(1)
      tank_speed = book.walk.world.tanks[tank].body.speed_from(recoil).to_fixed(1)
      "Kick {book.kicks_by(entry.tick)}: {speed} m/s, tank {tank_speed} m/s back"
    }
    :caught(tank) => if tank is none { "Caught a truss" } else { "Caught a tank" }
    :burst_began(burst) => "Class {burst.class.letter} burst: {wording.dose(book.dose_from(burst))}"
    :repaired(index) => "{book.walk.mission.repairs[index].name} fixed"
    :ended(ending) => wording.outcome(ending)
  }
}
