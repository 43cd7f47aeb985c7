// Draws a whole lesson, from the back wall forward.
import browser
import ../rules/lean { Lean }
import ../rules/lesson { Lesson }
import ../rules/pupil { Pupil }
import ../rules/room
import ./boy
import ./brush { Pen, area, box, placed }
import ./camera
import ./furnishings

pub fn draw(pen: Pen, now: Lesson, leaning: Lean) {
  aim(pen, now)
  box(pen, area(0.0, -room.height, room.width, room.height), "#f3e6c4")
  draw_pupil(pen, now.pupil, leaning)
  box(pen, area(0.0, 0.0, room.width, camera.floor_depth), "#b9834f")
  for piece in now.room.pieces() { furnishings.draw(pen, piece) }
}

fn aim(pen: Pen, now: Lesson) {
  (width, height) = (F64(pen.canvas.width), F64(pen.canvas.height))
  frame = camera.frame(width / height, now.pupil.center().x)
  pen.reset_transform()
  pen.scale(width / frame.width(), height / frame.height())
  pen.translate(-frame.left, -frame.top)
  pen.line_cap = :round
  pen.line_join = :round
}

// The pen is turned and his drops aren't, so that a frozen outline is the same in every frame.
fn draw_pupil(pen: Pen, him: Pupil, leaning: Lean) {
  placed(pen, him.pose.position, () => {
    pen.rotate(him.pose.angle)
    pen.translate(-him.pose.pivot.x, -him.pose.pivot.y)
    boy.draw(pen, him.shape.drops, him.is_soft(), leaning)
  })
}
