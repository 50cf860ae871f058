// The canvas.
import browser
import ./drawing/pen { Pen }
import ./drawing/scene
import ./game
import ./pointer

fn paint(canvas: HTMLCanvasElement) {
  loop {
    if Pen.fitted_to(canvas) is some(fitted) { scene.draw(fitted, game.walk) }
    _ = await Window.next_frame()
  }
}

pub view Stage() {
  <canvas
    role="img"
    aria-label="The station, its water tanks and their shadows"
    on.mount={await paint(element)}
    on.pointerup={pointer.release(event)}
  ></canvas>
}
