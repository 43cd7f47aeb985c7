import ../rules/timetable { rooms }
import ./camera

// The picture is anything from square to the whole room. The bubble's ink adds 1.5 on each side.
test "wherever he is, all of her bubble is in the picture, and as near to her as it fits" {
  eye = rooms[each(0..rooms.size)].teacher.eye()
  words = each("Hmm?", scolding(1), scolding(2), scolding(3))
  for sevenths in 7..=16 {
    for his_x in 0..=1600 by 5 {
      picture = camera.frame(F64(sevenths) / 7.0, F64(his_x))
      bounds = bubble(words, eye, picture)
      (left_gap, right_gap) = (bounds.left - picture.left, picture.right - bounds.right)
      expect min(left_gap, right_gap) >= 1.5 and bounds.top - 1.5 >= picture.top
      expect bounds.center().x.is_near(eye.x, 1e-6)
        or (if bounds.center().x < eye.x { right_gap } else { left_gap }) < 2.5
    }
  }
}
