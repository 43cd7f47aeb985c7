// Draws the pupil. His body is the outline of his drops, and his face, tie and shoes float on it.
import browser
import ../rules/anatomy { Part }
import ../rules/lean { Lean }
import ../rules/plane { Bounds, Vector, mean, xy }
import ./brush { Pen, curve, disc, edge, fill, follow, ink, inked_patch, paper, patch, placed }
import ./skin

const sweater_color = "#e8503a"
const trousers_color = "#3b5ba5"
const skin_color = "#ffcf9f"
const hair_color = "#7a4420"

// He's limp, shiny and thinly outlined if `is_drooping`, and otherwise stiff.
pub fn draw(pen: Pen, drops: [Vector], is_drooping: Bool, lean: Lean) {
  body = skin.loops_around(drops)
  pen.save()
  follow(pen, body)
  fill(pen, sweater_color)
  pen.clip()
  draw_part(pen, Part.trousers.among(drops), trousers_color)
  draw_tie(pen, drops)
  disc(pen, drops[anatomy.hand], 9.0, skin_color)
  draw_head(pen, Part.head.among(drops))
  draw_sheen(pen, body, is_drooping)
  pen.restore()

  follow(pen, body)
  if is_drooping { edge(pen, "#8c2f24", 2.5) } else { edge(pen, ink, 4.0) }
  for foot in anatomy.feet { draw_shoe(pen, drops[foot]) }
  placed(pen, mean(Part.head.among(drops)), () => draw_face(pen, is_drooping, lean))
}

fn draw_part(pen: Pen, drops: [Vector], color: Str) {
  follow(pen, skin.loops_around(drops))
  fill(pen, color)
}

fn draw_head(pen: Pen, head: [Vector]) {
  draw_part(pen, head, skin_color)
  pen.save()
  pen.clip()
  hairline = xy(mean(head).x, max(Bounds.around(head).top + 5.0, mean(head).y - 20.0))
  fringe = "M-90 -150 V30 L-24 14 L-20 0 L-10 3 L-5 -3 L5 3 L10 -3 L20 2 L90 4 V-150 Z"
  placed(pen, hairline, () => patch(pen, fringe, hair_color))
  pen.restore()
}

// His tie points from his head to the middle of his sweater.
fn draw_tie(pen: Pen, drops: [Vector]) {
  head = mean(Part.head.among(drops))
  toward = mean(Part.sweater.among(drops)) - head
  placed(pen, head, () => {
    pen.rotate(toward.y.atan2(toward.x))
    patch(pen, "M14 -17 L39 -11 L30 0 L39 11 L14 17 Z", paper)
    patch(pen, "M20 -2 L55 -6 L63 0 L55 6 L20 2 Z", "#ffd23f")
  })
}

// His outline is drawn again inside him, shifted one way for shade and the other way for light.
fn draw_sheen(pen: Pen, body: [List<Vector>], is_drooping: Bool) {
  placed(pen, xy(-3.0, -4.0), () => {
    follow(pen, body)
    edge(pen, "rgb(60 10 40 / 0.18)", 8.0)
  })

  placed(pen, xy(2.5, 4.0), () => {
    follow(pen, body)
    if is_drooping {
      edge(pen, "rgb(255 255 255 / 0.6)", 3.0)
    } else {
      edge(pen, "rgb(225 245 255 / 0.3)", 3.0)
    }
  })
}

fn draw_shoe(pen: Pen, foot: Vector) {
  placed(pen, foot, () => inked_patch(pen, "M-9 7 V-3 Q-3 -7 2 -2 Q13 -1 12 7 Z", paper))
}

// His eyelids sag while he droops, and otherwise he stares.
fn draw_face(pen: Pen, is_drooping: Bool, lean: Lean) {
  pen.translate(2.0 + 3.0 * lean.sign, 0)
  if is_drooping { pen.rotate(0.14 * lean.sign - 0.05) }
  for side in [-1.0, 1.0] {
    placed(pen, xy(side * 10.0, -2.0), () => {
      disc(pen, xy(0.0, 0.0), 8.5, "white")
      edge(pen, ink, 2.2)
      disc(
        pen,
        xy(3.0 * lean.sign, if is_drooping { 2.5 } else { 0.0 }),
        if is_drooping { 3.2 } else { 2.0 },
        ink,
      )
      if is_drooping {
        inked_patch(pen, "M-8.5 0.5 A8.5 8.5 0 0 1 8.5 0.5 Z", "#f0ab7c")
      }
    })
  }

  curve(pen, if is_drooping { "M-7 11 q3 4 7 2 t7 0" } else { "M-5 14 h10" })
}
