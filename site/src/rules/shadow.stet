// What it means for a screen to hide a point from the teacher. This is only for claims, and shares
// nothing with the code in sight.stet that it judges.
import ./plane { Bounds, Vector }

// A line of sight that passes this close to a screen's edge may go either way, by rounding.
pub const hair = 0.001

// In degrees from straight down.
pub spec fn bearing_from(eye: Vector, point: Vector) -> F64 {
  (point.x - eye.x).atan2(point.y - eye.y).to_degrees()
}

// The straight line from her eye to the point goes through the screen.
pub spec fn surely_hides(screen: Bounds, eye: Vector, point: Vector) -> Bool {
  are_to_scale(screen, eye, point) and any part: F64 { is_within(screen, -hair, eye, point, part) }
}

// That line at least grazes the screen.
pub spec fn may_hide(screen: Bounds, eye: Vector, point: Vector) -> Bool {
  not are_to_scale(screen, eye, point)
    or any part: F64 { is_within(screen, hair, eye, point, part) }
}

// Whether the spot that's this part of the way along the line is within `margin` of the screen.
pub spec fn is_within(screen: Bounds, margin: F64, eye: Vector, point: Vector, part: F64) -> Bool {
  0.0 <= part <= 1.0
    and screen.left - margin <= eye.x + (point.x - eye.x) * part <= screen.right + margin
    and screen.top - margin <= eye.y + (point.y - eye.y) * part <= screen.bottom + margin
}

// Rounding grows with the numbers, so nothing is said of those that are over six rooms away.
pub spec fn are_to_scale(screen: Bounds, eye: Vector, point: Vector) -> Bool {
  -1e4 <= screen.left <= screen.right <= 1e4
    and -1e4 <= screen.top <= screen.bottom <= 1e4
    and eye.x.abs() <= 1e4
    and eye.y.abs() <= 1e4
    and point.x.abs() <= 1e4
    and point.y.abs() <= 1e4
}
