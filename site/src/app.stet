import browser
import ./drawing/pen { Pen }
import ./drawing/scene
import ./rules/missions { Shift }
import ./rules/walk { Walk }

fn paint(canvas: HTMLCanvasElement) {
  start = Walk(Shift.first_push.mission())
  loop {
    if Pen.fitted_to(canvas) is some(fitted) { scene.draw(fitted, start) }
    _ = await Window.next_frame()
  }
}

view Page() {
  <main class="game dark">
    <canvas role="img" aria-label="The station" on.mount={await paint(element)}></canvas>
  </main>
}
