// Draws the star: in its place with its label, on him, or as a pointer at the picture's edge.
import browser
import math { tau }
import ../rules/anatomy
import ../rules/lesson { Lesson }
import ../rules/plane { Bounds, Vector, heading, xy }
import ./brush { Pen, edge, fill, follow, inked_patch, paper, placed }
import ./cues

const gold = "#ffb700"
const radius = 26.0

// It goes over the pupil and the furniture, so that nothing hides it.
pub fn draw(pen: Pen, now: Lesson, picture: Bounds) {
  prize = now.room.star
  if now.wears_star() {
    draw_star(pen, now.pupil.drops()[anatomy.chest], 20.0, turn: now.pupil.pose.angle)
  } else if picture.has(prize.place) {
    draw_star(pen, prize.place, radius)
    cues.draw_tag(pen, prize.wants.title, prize.place - xy(0.0, radius + 24.0), color: paper)
  } else {
    draw_pointer(pen, prize.place, picture)
  }
}

// It's level with the star.
fn draw_pointer(pen: Pen, place: Vector, picture: Bounds) {
  (edge_x, way) = if place.x < picture.left { (picture.left, -1.0) } else { (picture.right, 1.0) }
  placed(pen, xy(edge_x, place.y), () => {
    pen.scale(way, 1)
    inked_patch(pen, "M-4 0 L-30 -22 V22 Z", gold)
    draw_star(pen, xy(-54.0, 0.0), 18.0)
  })
}

fn draw_star(pen: Pen, center: Vector, size: F64, turn: F64 = 0.0) {
  corners = List.filled_by(10, index => {
    length = if index % 2 == 0 { size } else { size / 2.0 }
    center + heading(turn + tau * (F64(index) / 10.0 - 0.25)) * length
  })

  follow(pen, [corners])
  fill(pen, gold)
  edge(pen)
}
