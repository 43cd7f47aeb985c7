// Draws the teacher, what she can see and what she has to say about it.
import browser
import ../rules/attention { patience }
import ../rules/clock
import ../rules/lesson { Lesson }
import ../rules/plane { Bounds, Vector, xy, zero }
import ../rules/sight { View }
import ./brush {
  Pen, area, box, curve, disc, edge, fill, follow, ink, inked_box, paper, patch, placed, write,
}

const cardigan = "#8a62a8"
const skin_color = "#d9a074"
const hair_color = "#d9d6de"

// What she sees is lit. What she's about to see has a dashed edge.
pub fn draw_view(pen: Pen, now: Lesson) {
  if now.coming_view() is some(coming) {
    follow(pen, [coming.outline()])
    fill(pen, "rgb(255 190 30 / 0.12)")
    pen.set_line_dash([10, 14])
    edge(pen, "#e07a10", 4.0)
    pen.set_line_dash(List<F64>())
  }

  seen = now.view() else return
  follow(pen, [seen.outline()])
  fill(pen, "hsl({42.0 - 38.0 * alarm(now)} 100% 54% / 0.38)")
  edge(pen, "rgb(224 122 16 / 0.7)", 2.0)
}

// This runs from 0, when she suspects nothing, to 1 when she has noticed.
fn alarm(now: Lesson) -> F64 {
  if now.attention.telling_off_left > 0 {
    1.0
  } else {
    F64(now.attention.suspicion) / F64(patience)
  }
}

pub fn draw(pen: Pen, now: Lesson) {
  seen = now.view()
  placed(pen, xy(now.room.teacher.x, 0.0), () => {
    draw_body(pen)
    if seen is none {
      draw_writing_arms(pen, clock.seconds(now.ticks))
    } else {
      draw_folded_arms(pen)
    }
  })

  placed(pen, now.room.teacher.eye(), () => {
    disc(pen, xy(0.0, -42.0), 17.0, hair_color)
    curve(pen, "M-24 -56 L26 -38", "#f0b429", 4.0)
    disc(pen, xy(0.0, -2.0), 34.0, hair_color)
    if seen is some(gaze) {
      draw_face(pen, gaze, alarm(now))
    } else {
      curve(pen, "M-20 16 Q-20 -14 -7 -28 M0 22 V-26 M20 16 Q20 -14 7 -28", "#b9b4c2")
    }
  })
}

fn draw_body(pen: Pen) {
  curve(pen, "M-14 -70 V-10 M14 -70 V-10 M0 -270 V-256", skin_color, 13.0)
  curve(pen, "M-12 -6 h-14 M12 -6 h14", "#54405f", 12.0)
  patch(pen, "M-30 -170 H30 L48 -62 Q0 -52 -48 -62 Z", "#54405f")
  patch(pen, "M-36 -246 Q0 -270 36 -246 L33 -158 H-33 Z", cardigan)
}

fn draw_writing_arms(pen: Pen, seconds: F64) {
  hand = xy(78.0 + (seconds * 2.0).sin() * 12.0, -326.0 + (seconds * 15.0).sin() * 5.0)
  curve(pen, "M-33 -242 L-62 -204 L-34 -176 M32 -244 L70 -270 L{hand.x} {hand.y}", cardigan, 16.0)
  curve(pen, "M{hand.x} {hand.y} l8 -18", "white", 5.0)
  disc(pen, hand, 9.0, skin_color)
}

fn draw_folded_arms(pen: Pen) {
  patch(pen, "M-14 -257 H14 L0 -218 Z", paper)
  curve(pen, "M-34 -242 L-46 -196 L24 -204 M34 -242 L46 -194 L-22 -190", "#775194", 17.0)
  disc(pen, xy(28.0, -208.0), 8.0, skin_color)
}

fn draw_face(pen: Pen, gaze: View, anger: F64) {
  bearing = ((gaze.from + gaze.to) / 2.0).to_radians()
  toward = xy(bearing.sin(), bearing.cos())
  disc(pen, xy(toward.x * 7.0, 7.0), 28.0, skin_color)
  pen.translate(toward.x * 13.0, 0)
  for side in [-1.0, 1.0] {
    placed(pen, xy(side * 12.0, 0.0), () => {
      disc(pen, zero, 9.5, "white")
      edge(pen, "#b3263a", 3.0)
      disc(pen, toward * 4.0, 3.4, ink)
      curve(pen, "M{side * 9.0} -16 L{side * -6.0} {anger * 6.0 - 15.0}", ink, 3.0)
    })
  }

  if anger == 1.0 {
    disc(pen, xy(0.0, 22.0), 7.0, "#7a1f2b")
  } else {
    curve(pen, "M-7 23 q7 -4 14 0", "#b3263a", 3.0)
  }
}

pub table scolding(notice: Int) -> Str {
  1    => "Sit up, Milton!"
  2    => "Are you DRIPPING?"
  else => "BACK TO YOUR DESK!"
}

pub fn draw_speech(pen: Pen, now: Lesson, picture: Bounds) {
  is_scolding = now.attention.telling_off_left > 0
  if not is_scolding and now.attention.suspicion == 0 and now.coming_view() is none { return }

  words = if is_scolding { scolding(now.attention.telling_off_for) } else { "Hmm?" }
  eye = now.room.teacher.eye()
  bounds = bubble(words, eye, picture)
  width = bounds.width()

  // Its tail points her way, so that the words aren't taken for his.
  tip = (eye.x - bounds.center().x).clamp(-width / 2.0, width / 2.0)
  root = tip.clamp(27.0 - width / 2.0, width / 2.0 - 27.0)
  placed(pen, bounds.center(), () => {
    inked_box(pen, area(-width / 2.0, -26.0, width, 52.0), paper, 18.0)
    box(pen, area(4.0 - width / 2.0, -22.0, (width - 8.0) * alarm(now), 44.0), "#ffb3a3", 14.0)
    patch(pen, "M{root - 9.0} 26 L{tip} 42 L{root + 9.0} 26 Z", ink)
    write(pen, words, xy(0.0, 1.0), 27.0, ink)
  })
}

// It's over her head if it fits there, ink and all, and otherwise at the edge that's nearest her.
fn bubble(words: Str, eye: Vector, picture: Bounds) -> Bounds {
  width = 44.0 + F64(words.size) * 17.0
  left = (eye.x - width / 2.0).clamp(picture.left + 2.0, picture.right - 2.0 - width)
  area(left, eye.y - 130.0, width, 52.0)
}
