// A picture of one of his shapes.
import browser
import ./art/boy
import ./rules/plane { Bounds, Vector }

// A portrait has this many pixels each way, which is twice the most that it's shown at.
const portrait_size = 260.0

pub view Portrait(drops: List<Vector>, label: Str) {
  <canvas
    width="260"
    height="260"
    role="img"
    aria-label={label}
    on.mount={paint(element, drops)}
  ></canvas>
}

fn paint(canvas: HTMLCanvasElement, drops: [Vector]) {
  pen = canvas.get_context("2d") else return
  bounds = Bounds.around(drops)
  scale = portrait_size / (max(bounds.width(), bounds.height()) + 60.0)
  pen.translate(portrait_size / 2.0, portrait_size / 2.0)
  pen.scale(scale, scale)
  pen.translate(-bounds.center().x, -bounds.center().y)
  pen.line_cap = :round
  pen.line_join = :round
  boy.draw(pen, drops, false, :upright)
}
