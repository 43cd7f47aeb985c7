// Why the rays in sight.stet stop just where a screen is in the way.
part of sight

spec fn stops_short(screen: Bounds, eye: Vector, direction: Vector) -> Bool {
  meeting(screen, eye, direction) is some(reach) and reach < 1.0
}

spec fn casts_its_shadow(screen: Bounds, eye: Vector, point: Vector) -> Bool {
  if stops_short(screen, eye, point - eye) {
    may_hide(screen, eye, point)
  } else {
    not surely_hides(screen, eye, point)
  }
}

proof fn shadow_is_right(screen: Bounds, eye: Vector, point: Vector) {
  claim casts_its_shadow(screen, eye, point)

  if not are_to_scale(screen, eye, point) { return }
  if meeting(screen, eye, point - eye) is some(reach) and reach < 1.0 {
    crossed_is_inside(screen.left, screen.right, eye.x, point.x, reach)
    crossed_is_inside(screen.top, screen.bottom, eye.y, point.y, reach)

    // The spot where the ray stops is the one that grazes the screen.
    prove is_within(screen, hair, eye, point, reach)
  } else {
    prove every part: F64 { not is_within(screen, -hair, eye, point, part) } by {
      if is_within(screen, -hair, eye, point, part) {
        inside_is_crossed(screen.left, screen.right, eye.x, point.x, part)
        inside_is_crossed(screen.top, screen.bottom, eye.y, point.y, part)
      }
    }
  }
}

// These two are about one axis, along which the line goes from `from` to `to`.
proof fn inside_is_crossed(low: F64, high: F64, from: F64, to: F64, part: F64) {
  require low.abs() <= 1e4, high.abs() <= 1e4, from.abs() <= 1e4, to.abs() <= 1e4
  require 0.0 <= part <= 1.0, low - (-hair) <= from + (to - from) * part <= high + (-hair)

  spec span = crossing(low - from, high - from, to - from)
  claim span.0 < part < span.1
}

proof fn crossed_is_inside(low: F64, high: F64, from: F64, to: F64, part: F64) {
  spec span = crossing(low - from, high - from, to - from)

  require -1e4 <= low <= high <= 1e4, from.abs() <= 1e4, to.abs() <= 1e4
  require 0.0 <= part <= 1.0, span.0 <= part <= span.1

  claim low - hair <= from + (to - from) * part <= high + hair
}
