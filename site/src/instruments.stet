// The forecast, the readings from her suit, and her radio.
import icons { Icon }
import ./advice
import ./aim
import ./clock
import ./foresight
import ./game
import ./mission_log
import ./rules/forecast { Burst }
import ./rules/ticks
import ./rules/walk { dose_limit }
import ./wording

pub view ForecastCard() {
  live outlook = game.walk.outlook()

  <section class="forecast" class.raging={@outlook is :raging(_)} aria-label="Forecast">
    match @outlook {
      :coming(burst) => <Countdown burst={burst} verb="begins" until={burst.start}/>
      :raging(burst) => <Countdown burst={burst} verb="ends" until={burst.end}/>
      :clear => {
        <h3>"No more bursts"</h3>
        <p class="countdown">"All clear"</p>
      }
    }
    <Verdict/>
  </section>
}

// What the burst will cost her if she's given no more orders, counting any kick that's being aimed.
view Verdict() {
  shelter = foresight.shelter else return

  course = if aim.kick is none { "As things stand" } else { "With this kick" }
  fate = shelter.fate(foresight.flight)

  if fate is not :fails_by(_) and game.walk.outlook() is :raging(_) and aim.kick is none {
    is_exposed = game.walk.exposure() > 0
    <p class="verdict" class.harmful={is_exposed}>
      if is_exposed { "She's exposed!" } else { "She's in shade." }
    </p>
  } else {
    <p class="verdict" class.harmful={fate != :unharmed}>"{course}, {wording.fate(fate)}."</p>
  }
}

view Countdown(burst: Burst, verb: Str, until: Int) {
  live forecast = game.walk.mission.forecast

  <h3>"Burst {@forecast.number_of(burst)} of {@forecast.bursts.size} {verb} in"</h3>
  <p class="countdown" role="timer">"{ticks.as_countdown(until - game.walk.tick())} s"</p>
  <p class="muted">{wording.burst(burst)}</p>
}

pub view Vitals() {
  live air = game.walk.mission.air()
  live air_left = @air - game.walk.tick()

  <ul class="gauges vitals">
    <Gauge kind="dose" name="Dose" part={game.walk.dose} whole={dose_limit}>
      {wording.dose(game.walk.dose)} <span class="muted">" of {dose_limit / 1000}"</span>
    </Gauge>
    <Gauge kind="air" name="Air" part={@air_left} whole={@air}>
      {ticks.as_clock(@air_left.round_up(ticks.per_second))}
    </Gauge>
  </ul>
}

pub view Repairs() {
  <ul class="gauges">
    for i, repair in game.walk.mission.repairs key i {
      left = game.walk.work_left[i]
      <Gauge
        kind={if left == 0 { "done" } else { "repair" }}
        name={repair.name}
        part={repair.ticks - left}
        whole={repair.ticks}
      >
        if left == 0 { "Fixed" } else { "{ticks.as_countdown(left)} s of work" }
      </Gauge>
    }
  </ul>
}

view Gauge(kind: Literal, name: Str, part: Int, whole: Int, children: view()) {
  <li class="gauge {kind}">
    <div>{name}</div>
    <div class="reading">children()</div>
    <div class="bar"><div style.width="{min(100, part * 100 / whole)}%"></div></div>
  </li>
}

pub view Radio() {
  <div class="radio">
    <Icon name={icons.radio}/>
    <p role="status">
      if mission_log.is_showing {
        {advice.afterward(game.ending)}
      } else if aim.is_raised {
        {advice.while_aiming(if aim.kick is none { none } else { foresight.flight })}
      } else {
        {advice.during(game.walk, foresight.shelter)}
        if clock.is_paused and not game.can_undo_restart {
          <small>"The clock is stopped until she moves, or you press Play."</small>
        }
      }
      if game.can_undo_restart {
        <small>"Until the clock runs, Undo restart brings back your walk."</small>
      }
    </p>
  </div>
}
