// Draws the props.
import browser
import math { pi }
import ../rules/basket { Basket }
import ../rules/plane { xy }
import ../rules/props { Props }
import ./brush { Pen, area, box, inked_line, line, placed }

const wire = "#3f8f8a"

// These go over the pupil, who shows through them.
pub fn draw_front(pen: Pen, all: Props) {
  if all.basket is some(bin) { draw_basket(pen, bin) }
}

fn draw_basket(pen: Pen, bin: Basket) {
  (half, height) = (basket.half_width, basket.height)
  hinge = xy(half.copysign(bin.tilt), -4.0)
  placed(pen, bin.foot + hinge, () => {
    pen.rotate(bin.tilt * bin.tilt.abs() * pi / 2.0)
    pen.translate(-hinge.x, -hinge.y)
    pen.save()
    box(pen, area(-half, -height, 2.0 * half, height - 4.0), "rgb(63 143 138 / 0.12)")
    pen.clip()
    for strand in -8..=8 {
      for slant in [-height, height] {
        line(pen, xy(F64(strand) * 25.0, 0.0), xy(F64(strand) * 25.0 + slant, -height), wire, 1.3)
      }
    }

    pen.restore()
    for y in [-height, -4.0] { line(pen, xy(-half, y), xy(half, y), wire, 5.0) }
    for x in [-half, half] {
      inked_line(pen, xy(x, -6.0), xy(x, -height), wire, 2.0 * basket.wall_radius - 3.0)
    }
  })
}
