// The canvas that the classroom is drawn on.
import browser
import ./art/scene
import ./game
import ./input

pub view Stage() {
  <canvas
    class="room"
    role="img"
    aria-label="The classroom"
    on.mount={await animate(element)}
  ></canvas>
}

fn animate(canvas: HTMLCanvasElement) {
  pen = canvas.get_context("2d") else return
  var last_frame = await Window.next_frame()
  loop {
    fit(canvas)
    scene.draw(pen, game.current, input.controls.lean)
    now = await Window.next_frame()
    game.pass_time((now - last_frame) / 1000.0)
    last_frame = now
  }
}

// Gives the canvas as many pixels as it covers on the screen, up to two for each CSS pixel.
fn fit(canvas: HTMLCanvasElement) {
  density = min(window.device_pixel_ratio, 2.0)
  width = (F64(canvas.client_width) * density).to_int_clamped(1, 4096)
  height = (F64(canvas.client_height) * density).to_int_clamped(1, 4096)
  if canvas.width != width { canvas.width = width }
  if canvas.height != height { canvas.height = height }
}
