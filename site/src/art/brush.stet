// The few strokes that all of the pictures are made of. Whatever the pupil can bump into has an
// inked edge, and the scenery behind it doesn't.
import browser
import math { tau }
import ../rules/plane { Bounds, Vector }

pub type Pen = CanvasRenderingContext2D

pub const ink = "#33262e"
pub const paper = "#fffaf0"
pub const wood = "#d99a52"
pub const steel = "#51707c"

pub fn area(left: F64, top: F64, width: F64, height: F64) -> Bounds {
  Bounds { left, top, right: left + width, bottom: top + height }
}

// Draws with the origin moved, and then puts the pen back as it was.
pub fn placed(pen: Pen, origin: Vector, draw: fn()) {
  pen.save()
  pen.translate(origin.x, origin.y)
  draw()
  pen.restore()
}

pub fn fill(pen: Pen, color: Str) {
  pen.fill_style = color
  pen.fill()
}

// Goes around the box or the disc that was drawn last.
pub fn edge(pen: Pen, color: Str = ink, width: F64 = 3.0) {
  pen.stroke_style = color
  pen.line_width = width
  pen.stroke()
}

pub fn box(pen: Pen, bounds: Bounds, color: Str, radius: F64 = 0.0) {
  pen.begin_path()
  pen.round_rect(bounds.left, bounds.top, bounds.width(), bounds.height(), radius)
  fill(pen, color)
}

pub fn inked_box(pen: Pen, bounds: Bounds, color: Str, radius: F64 = 5.0) {
  box(pen, bounds, color, radius)
  edge(pen)
}

pub fn disc(pen: Pen, center: Vector, radius: F64, color: Str) {
  pen.begin_path()
  pen.arc(center.x, center.y, radius, 0, tau)
  fill(pen, color)
}

pub fn line(pen: Pen, from: Vector, to: Vector, color: Str, width: F64) {
  pen.begin_path()
  pen.move_to(from.x, from.y)
  pen.line_to(to.x, to.y)
  edge(pen, color, width)
}

pub fn inked_line(pen: Pen, from: Vector, to: Vector, color: Str, width: F64) {
  line(pen, from, to, ink, width + 3.0)
  line(pen, from, to, color, width - 3.0)
}

// Makes these loops the pen's path, without drawing them.
pub fn follow(pen: Pen, loops: [List<Vector>]) {
  pen.begin_path()
  for points in loops {
    for index, point in points {
      if index == 0 { pen.move_to(point.x, point.y) } else { pen.line_to(point.x, point.y) }
    }

    pen.close_path()
  }
}

// These three take a path in SVG's notation.
pub fn patch(pen: Pen, path: Str, color: Str) {
  pen.fill_style = color
  pen.fill(Path2D(path))
}

pub fn curve(pen: Pen, path: Str, color: Str = ink, width: F64 = 2.5) {
  pen.stroke_style = color
  pen.line_width = width
  pen.stroke(Path2D(path))
}

pub fn inked_patch(pen: Pen, path: Str, color: Str) {
  patch(pen, path, color)
  curve(pen, path)
}

// The words are centered on `center`.
pub fn write(pen: Pen, words: Str, center: Vector, size: F64, color: Str) {
  pen.font = "bold {size}px 'Chalkboard SE', 'Comic Sans MS', 'Comic Neue', casual, sans-serif"
  pen.text_align = :center
  pen.text_baseline = :middle
  pen.fill_style = color
  pen.fill_text(words, center.x, center.y)
}
