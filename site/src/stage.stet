// The canvas.
import browser
import ./aim
import ./drawing/pen { Pen }
import ./drawing/scene
import ./foresight
import ./game
import ./mission_log
import ./pointer
import ./wording

live caption: List<Text> = if game.picked is some(burst) and not mission_log.is_showing {
  count: Int? = if foresight.pictured is some(:foretold(prospect, _)) {
    prospect.safe.size
  } else {
    none
  }

  wording.caption(game.walk.mission.forecast.number_of(burst), count)
} else {
  []
}

fn paint(canvas: HTMLCanvasElement) {
  loop {
    if Pen.fitted_to(canvas) is some(fitted) { draw(fitted) }
    _ = await Window.next_frame()
  }
}

fn draw(pen: Pen) {
  if mission_log.is_showing {
    scene.draw_log(pen, game.book, mission_log.replayed)
    return
  }

  scene.draw_play(pen, game.book, scene.Visor {
    flight: foresight.flight,
    shelter: foresight.shelter,
    report: foresight.pictured,
    picked: game.picked,
    caption: @caption,
    aimed_kick: aim.kick,
    hover: pointer.hover,
  })
}

pub view Stage() {
  live description: List<Text> = ["The station, its water tanks and their shadows"] + @caption

  <canvas
    role="img"
    aria-label={@description.join(". ")}
    on.mount={await paint(element)}
    on.pointerdown={pointer.press(event)}
    on.pointermove={pointer.move(event)}
    on.pointerup={pointer.release(event)}
    on.pointercancel={pointer.cancel()}
    on.pointerleave={pointer.leave()}
  ></canvas>
}
