// The list of missions, with the medals that each has earned.
import browser
import icons { Icon }
import ./drawing/pen { Pen }
import ./drawing/scene
import ./game
import ./progress
import ./rules/medals { Medal, Score }
import ./rules/missions { Shift }
import ./rules/ticks
import ./wording

pub view MissionList(on.choose: Shift) {
  <ul class="missions">
    for shift in Shift.all {
      <MissionCard shift={shift} on.choose={on.choose(shift)}/>
    }
  </ul>
}

view MissionCard(shift: Shift, on.choose) {
  live mission = shift.mission()
  live best = progress.best(shift)

  fn paint(canvas: HTMLCanvasElement) {
    // The canvas has no size until its dialog has opened.
    _ = await Window.next_frame()
    if Pen.fitted_to(canvas) is some(fitted) { scene.draw_world(fitted, @mission.start, false) }
  }

  <li>
    <canvas aria-hidden="true" on.mount={await paint(element)}></canvas>
    <div>
      <button class="plain" autofocus={shift == game.shift} on.click={on.choose()}>
        {wording.title(shift)}
      </button>
      <p class="muted">
        if @best is some(best) {
          "Best time {ticks.as_clock(best.ticks)} · least dose {wording.dose(best.dose)}"
        } else {
          {shift.blurb}
        }
      </p>
      <Medals score={@best} par={@mission.par}/>
    </div>
  </li>
}

pub view Medals(score: Score?, par: Int) {
  <ul class="medals" aria-label="Medals">
    for medal in Medal.all {
      is_earned = score?.earns(medal, par) else false
      <li class.earned={is_earned}>
        <Icon name={icons.star}/>
        <span>{wording.medal(medal, par)}</span>
        if is_earned { <small class="sr-only">"earned"</small> }
      </li>
    }
  </ul>
}
