// Draws the props.
import browser
import math { pi }
import ../rules/basket { Basket }
import ../rules/chart { Chart }
import ../rules/peg_line { PegLine, peg_radius }
import ../rules/plane { Bounds, xy }
import ../rules/props { Props }
import ./brush { Pen, area, box, disc, edge, inked_box, inked_line, line, paper, placed, write }

const wire = "#3f8f8a"

pub fn draw_back(pen: Pen, all: Props) {
  if all.line is some(pegs) { draw_cord(pen, pegs) }
  if all.chart is some(sheet) { draw_chart(pen, sheet) }
}

// These go over the pupil, who shows through them.
pub fn draw_front(pen: Pen, all: Props) {
  if all.basket is some(bin) { draw_basket(pen, bin) }
  if all.line is some(pegs) { draw_pegs(pen, pegs) }
}

fn draw_basket(pen: Pen, bin: Basket) {
  (half, height) = (basket.half_width, basket.height)
  hinge = xy(half.copysign(bin.tilt), -4.0)
  placed(pen, bin.foot + hinge, () => {
    pen.rotate(bin.tilt * bin.tilt.abs() * pi / 2.0)
    pen.translate(-hinge.x, -hinge.y)
    pen.save()
    box(pen, area(-half, -height, 2.0 * half, height - 4.0), "rgb(63 143 138 / 0.12)")
    pen.clip()
    for strand in -8..=8 {
      for slant in [-height, height] {
        line(pen, xy(F64(strand) * 25.0, 0.0), xy(F64(strand) * 25.0 + slant, -height), wire, 1.3)
      }
    }

    pen.restore()
    for y in [-height, -4.0] { line(pen, xy(-half, y), xy(half, y), wire, 5.0) }
    for x in [-half, half] {
      inked_line(pen, xy(x, -6.0), xy(x, -height), wire, 2.0 * basket.wall_radius - 3.0)
    }
  })
}

fn draw_cord(pen: Pen, pegs: PegLine) {
  for index in 1..pegs.path.size {
    line(pen, pegs.path[index - 1], pegs.path[index], "#8a6248", 3.0)
  }

  for pulley in pegs.path[1..] {
    disc(pen, pulley, 9.0, "#c9ced1")
    edge(pen, brush.steel)
  }
}

fn draw_pegs(pen: Pen, pegs: PegLine) {
  for peg in pegs.pegs() {
    disc(pen, peg.center, peg_radius + 1.0, "#2fd0c0")
    edge(pen)
  }
}

fn draw_chart(pen: Pen, sheet: Chart) {
  bounds = sheet.bounds()
  weight = xy(sheet.x, bounds.bottom - chart.half_width)
  inked_box(pen, Bounds { ..bounds, bottom: weight.y }, paper)
  for times in 1..=12 {
    write(pen, "{7 * times}", weight - xy(0.0, F64(13 - times) * 44.0), 21.0, "#3b5ba5")
  }

  for roller in [xy(sheet.x, bounds.top + chart.half_width), weight] {
    disc(pen, roller, chart.half_width, brush.wood)
    edge(pen)
    write(pen, "×7", roller, 18.0, brush.ink)
  }
}
