// Draws a whole lesson, from the back wall forward.
import browser
import ../rules/clock
import ../rules/lean { Lean }
import ../rules/lesson { Lesson }
import ../rules/plane { Bounds }
import ../rules/pupil { Pupil }
import ./backdrop
import ./boy
import ./brush { Pen, placed }
import ./camera
import ./cues
import ./furnishings
import ./gadgets
import ./gold_star
import ./schoolteacher

pub fn draw(pen: Pen, now: Lesson, leaning: Lean) {
  picture = aim(pen, now)
  backdrop.draw_wall(pen, now.room, clock.seconds(now.ticks))
  schoolteacher.draw_view(pen, now)
  schoolteacher.draw(pen, now)
  gadgets.draw_back(pen, now.props)
  for piece in now.room.pieces() { furnishings.draw(pen, piece) }

  // At 0.0 s he's rigid, but so bored that he droops already.
  is_drooping = now.pupil.is_soft() or now.ticks == 0
  draw_pupil(pen, now.pupil, is_drooping, leaning)
  gadgets.draw_front(pen, now.props)
  cues.draw(pen, now)
  backdrop.draw_floor(pen)
  gold_star.draw(pen, now, picture)
  schoolteacher.draw_speech(pen, now, picture)
}

// Returns the part of the room that's in the picture.
fn aim(pen: Pen, now: Lesson) -> Bounds {
  (width, height) = (F64(pen.canvas.width), F64(pen.canvas.height))
  frame = camera.frame(width / height, now.pupil.center().x)
  pen.reset_transform()
  pen.scale(width / frame.width(), height / frame.height())
  pen.translate(-frame.left, -frame.top)
  pen.line_cap = :round
  pen.line_join = :round
  frame
}

// The pen is turned and his drops aren't, so that a frozen outline is the same in every frame.
fn draw_pupil(pen: Pen, him: Pupil, is_drooping: Bool, leaning: Lean) {
  placed(pen, him.pose.position, () => {
    pen.rotate(him.pose.angle)
    pen.translate(-him.pose.pivot.x, -him.pose.pivot.y)
    boy.draw(pen, him.shape.drops, is_drooping, leaning)
  })
}
