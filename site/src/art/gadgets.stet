// Draws the props.
import browser
import math { pi }
import ../rules/basket { Basket }
import ../rules/peg_line { PegLine, peg_radius }
import ../rules/plane { xy }
import ../rules/props { Props }
import ./brush { Pen, area, box, disc, edge, inked_line, line, placed }

const wire = "#3f8f8a"

pub fn draw_back(pen: Pen, all: Props) {
  if all.line is some(pegs) { draw_cord(pen, pegs) }
}

// These go over the pupil, who shows through them.
pub fn draw_front(pen: Pen, all: Props) {
  if all.basket is some(bin) { draw_basket(pen, bin) }
  if all.line is some(pegs) { draw_pegs(pen, pegs) }
}

fn draw_basket(pen: Pen, bin: Basket) {
  (half, height) = (basket.half_width, basket.height)
  hinge = xy(half.copysign(bin.tilt), -4.0)
  placed(pen, bin.foot + hinge, () => {
    pen.rotate(bin.tilt * bin.tilt.abs() * pi / 2.0)
    pen.translate(-hinge.x, -hinge.y)
    pen.save()
    box(pen, area(-half, -height, 2.0 * half, height - 4.0), "rgb(63 143 138 / 0.12)")
    pen.clip()
    for strand in -8..=8 {
      for slant in [-height, height] {
        line(pen, xy(F64(strand) * 25.0, 0.0), xy(F64(strand) * 25.0 + slant, -height), wire, 1.3)
      }
    }

    pen.restore()
    for y in [-height, -4.0] { line(pen, xy(-half, y), xy(half, y), wire, 5.0) }
    for x in [-half, half] {
      inked_line(pen, xy(x, -6.0), xy(x, -height), wire, 2.0 * basket.wall_radius - 3.0)
    }
  })
}

fn draw_cord(pen: Pen, pegs: PegLine) {
  for index in 1..pegs.path.size {
    line(pen, pegs.path[index - 1], pegs.path[index], "#8a6248", 3.0)
  }

  for pulley in pegs.path[1..] {
    disc(pen, pulley, 9.0, "#c9ced1")
    edge(pen, brush.steel)
  }
}

fn draw_pegs(pen: Pen, pegs: PegLine) {
  for peg in pegs.pegs() {
    disc(pen, peg.center, peg_radius + 1.0, "#2fd0c0")
    edge(pen)
  }
}
