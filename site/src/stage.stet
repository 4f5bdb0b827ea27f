// The canvas that fills the window.
import browser

import ./controls
import ./game

// A hidden tab gets no frames, so a gap longer than this counts as this long.
const longest_frame_ms = 100.0

fn run(canvas: HTMLCanvasElement) {
  pen = canvas.get_context("2d") else return
  var last_frame = await Window.next_frame()
  loop {
    now = await Window.next_frame()
    game.pass_time(min(now - last_frame, longest_frame_ms))
    last_frame = now
    fit_to_window(canvas, pen)
    game.draw(pen)
  }
}

// Gives the canvas the screen's own pixels, up to two for each of the page's.
fn fit_to_window(canvas: HTMLCanvasElement, pen: CanvasRenderingContext2D) {
  ratio = min(window.device_pixel_ratio, 2.0)
  (width, height) = Window.size()
  (across, down) = ((F64(width) * ratio).to_int_clamped(), (F64(height) * ratio).to_int_clamped())
  if canvas.width != across { canvas.width = across }
  if canvas.height != down { canvas.height = down }
  pen.set_transform(ratio, 0, 0, ratio, 0, 0)
}

pub view Stage() {
  <canvas
    id="stage"
    role="img"
    aria-label="The highway"
    on.mount={await run(element)}
    on.pointerdown={game.lead_by_pointer(event)}
    on.pointermove={controls.move_pointer(event)}
    on.pointerup={controls.lift_pointer(event)}
    on.pointercancel={controls.lift_pointer(event)}
  ></canvas>
}
