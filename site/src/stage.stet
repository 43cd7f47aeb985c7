// The canvas that the classroom is drawn on.
import browser
import ./art/scene
import ./game
import ./input

// The most pixels that the canvas has each way.
const longest_side = 4096

pub view Stage() {
  <canvas
    class="room"
    role="img"
    aria-label="The classroom"
    on.mount={await animate(element)}
  ></canvas>
}

fn animate(canvas: HTMLCanvasElement) {
  pen = canvas.get_context("2d") else return
  var last_frame = await Window.next_frame()
  loop {
    fit(canvas)
    scene.draw(pen, game.current, input.controls.lean)
    now = await Window.next_frame()
    game.pass_time((now - last_frame) / 1000.0)
    last_frame = now
  }
}

// Gives the canvas as many pixels as it covers on the screen, up to two for each CSS pixel.
fn fit(canvas: HTMLCanvasElement) {
  // On a very large screen, both sides give up pixels alike, which keeps the room's proportions.
  most_density = F64(longest_side) / F64(max(canvas.client_width, canvas.client_height))
  density = min(min(window.device_pixel_ratio, 2.0), most_density)
  width = (F64(canvas.client_width) * density).to_int_clamped(1, longest_side)
  height = (F64(canvas.client_height) * density).to_int_clamped(1, longest_side)
  if canvas.width != width { canvas.width = width }
  if canvas.height != height { canvas.height = height }
}
