// The canvas.
import browser
import ./aim
import ./drawing/dial
import ./drawing/guides
import ./drawing/labels
import ./drawing/lettering
import ./drawing/pen { Pen, picked, safe }
import ./drawing/scene
import ./drawing/trail
import ./foresight
import ./game
import ./mission_log
import ./pointer
import ./wording

live caption: List<Text> = if game.picked is some(burst) and not mission_log.is_showing {
  count: Int? = if foresight.pictured is some(:foretold(prospect, _)) {
    prospect.safe.size
  } else {
    none
  }

  wording.caption(game.walk.mission.forecast.number_of(burst), count)
} else {
  []
}

fn paint(canvas: HTMLCanvasElement) {
  loop {
    if Pen.fitted_to(canvas) is some(fitted) {
      if mission_log.is_showing { draw_log(fitted) } else { draw_play(fitted) }
    }

    _ = await Window.next_frame()
  }
}

fn draw_log(pen: Pen) {
  walk = mission_log.replayed
  marks = game.book.marks[..walk.tick() + 1]

  rooms = labels.on_chart(pen, game.book, walk)
  scene.draw_surroundings(pen, walk)
  lettering.draw_letters(pen, rooms, walk)
  trail.draw_chart(pen, marks, game.book.entries)
  lettering.draw_lines(pen, rooms)
  scene.draw_astronaut(pen, walk)
  trail.draw_burns(pen, marks)
  lettering.draw_names(pen, rooms)
}

fn draw_play(pen: Pen) {
  walk = game.walk
  rooms = labels.in_play(pen, walk, foresight.flight)
  scene.draw_surroundings(pen, walk)
  if foresight.pictured is some(:foretold(prospect, _)) and walk.tick() < prospect.burst.start {
    guides.draw_coming_tanks(pen, prospect.world, if game.picked is none { safe } else { picked })
  }

  trail.draw_wake(pen, game.book.marks)

  // A name's line goes under the words and the handholds' marks, so that it hides none.
  lettering.draw_lines(pen, rooms)
  if game.picked is some(burst) { dial.draw_picked_arc(pen, walk, burst) }
  lettering.draw_numbers(pen, rooms, walk, game.picked)
  lettering.draw_letters(pen, rooms, walk)
  lettering.draw_caption(pen, rooms, @caption)
  if foresight.pictured is some(:foretold(prospect, change)) {
    if game.picked is not none { guides.draw_picked_holds(pen, prospect.safe, walk.world) }
    if change is some(cost) { guides.draw_change(pen, cost, walk.world) }
  }

  if foresight.shelter is some(shelter) { guides.draw_safe_holds(pen, shelter, walk.world) }
  if foresight.flight is some(flight) { guides.draw_flight(pen, flight, walk.tick()) }
  if aim.kick is some(kick) {
    guides.draw_pushes(pen, walk, kick)
  } else {
    guides.draw_route(pen, walk)
  }

  lettering.draw_name_tag(pen, rooms, walk)
  if pointer.hover is some(place) { guides.draw_cursor(pen, walk, place) }
  scene.draw_astronaut(pen, walk)

  // The names go on last, so that nothing which passes by can cover one.
  lettering.draw_names(pen, rooms)
}

pub view Stage() {
  live description: List<Text> = ["The station, its water tanks and their shadows"] + @caption

  <canvas
    role="img"
    aria-label={@description.join(". ")}
    on.mount={await paint(element)}
    on.pointerdown={pointer.press(event)}
    on.pointermove={pointer.move(event)}
    on.pointerup={pointer.release(event)}
    on.pointercancel={pointer.cancel()}
    on.pointerleave={pointer.leave()}
  ></canvas>
}
