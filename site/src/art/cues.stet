// Draws the signs around the pupil that tell the player what's going on.
import browser
import math { tau }
import ../rules/lesson { Lesson }
import ../rules/plane { Bounds, Vector, heading, xy }
import ../rules/room { his_chair }
import ./brush { Pen, area, ink, inked_box, inked_patch, line, placed, write }

const snap_ticks = 30

pub fn draw(pen: Pen, now: Lesson) {
  bounds = Bounds.around(now.pupil.drops())
  if now.ticks == 0 {
    draw_first_drip(pen)
    draw_tag(pen, "So… bored…", xy(bounds.right, bounds.top - 44.0))
    return
  }

  form = now.pupil.form()
  if now.pupil.is_soft() and form is :roller | :hook | :wedge {
    draw_tag(pen, "{form.title}!", xy(bounds.center().x, bounds.top - 44.0))
  }

  age = now.ticks - now.latest.ticks
  if now.latest.form != :boy and age < snap_ticks {
    draw_snap(pen, bounds, F64(age) / F64(snap_ticks))
  }
}

fn draw_first_drip(pen: Pen) {
  drip = "M8 0 Q20 6 19 26 Q14 42 24 43 Q33 42 28 26 Q28 8 36 8 Q40 24 46 18 Q46 4 54 0"
  placed(pen, his_chair.seat_corner(), () => inked_patch(pen, drip, "#3b5ba5"))
}

pub fn draw_tag(pen: Pen, words: Str, center: Vector, color: Str = "#ffd23f") {
  width = 28.0 + F64(words.char_count()) * 14.0
  inked_box(pen, area(center.x - width / 2.0, center.y - 18.0, width, 36.0), color, 12.0)
  write(pen, words, center, 22.0, ink)
}

// Lines burst from him as he snaps to attention.
fn draw_snap(pen: Pen, bounds: Bounds, progress: F64) {
  radii = xy(bounds.width(), bounds.height()) / 2.0 + 20.0 + 26.0 * progress
  for spoke in 0..12 {
    direction = heading(tau * F64(spoke) / 12.0)
    from = bounds.center() + direction.times(radii)
    line(pen, from, from + direction * (18.0 * (1.0 - progress)), ink, 3.0)
  }
}
