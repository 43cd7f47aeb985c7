// What the teacher can see. The rules and the picture both get her view from here.
import ./plane { Bounds, Vector, distance, xy }

// This is farther than any two points of a room are apart.
const farthest = 2400.0

// Her view fans out from her eye between two bearings, and stops at the furniture in `screens`. A
// bearing is in degrees from straight down, so -90 is to the left and 90 is to the right.
pub data View { eye: Vector, from: F64, to: F64, screens: List<Bounds> }

pub fn View.sees(self, point: Vector) -> Bool {
  @from <= @bearing_of(point) <= @to
    and distance(@eye, point) <= @depth((point - @eye).normalize_or_zero())
}

// The corners of the area that she sees.
pub fn View.outline(self) -> List<Vector> {
  var bearings = List.filled_by(13, step => @from + (@to - @from) * F64(step) / 12.0)
  for corner in @screens.flat_map(screen => screen.corners()) {
    for bearing in [@bearing_of(corner) - 0.001, @bearing_of(corner) + 0.001] {
      if @from < bearing < @to { bearings.push(bearing) }
    }
  }

  bearings.sort_with((a, b) => a < b)
  var corners: List<Vector> = [@eye]
  for bearing in bearings {
    direction = xy(bearing.to_radians().sin(), bearing.to_radians().cos())
    corners.push(@eye + direction * @depth(direction))
  }

  corners
}

fn View.bearing_of(self, point: Vector) -> F64 {
  (point.x - @eye.x).atan2(point.y - @eye.y).to_degrees()
}

// How far she sees along a unit vector.
fn View.depth(self, direction: Vector) -> F64 {
  var nearest = farthest
  for screen in @screens {
    (enter_x, leave_x) = crossing(screen.left - @eye.x, screen.right - @eye.x, direction.x)
    (enter_y, leave_y) = crossing(screen.top - @eye.y, screen.bottom - @eye.y, direction.y)
    enter = max(enter_x, enter_y)
    if 0.0 <= enter <= min(leave_x, leave_y) { nearest = min(nearest, enter) }
  }

  nearest
}

// When something that leaves 0 at this rate is first and last between `low` and `high`.
fn crossing(low: F64, high: F64, rate: F64) -> (F64, F64) {
  if rate == 0.0 {
    return if low <= 0.0 <= high { (-farthest, farthest) } else { (farthest, -farthest) }
  }

  (min(low / rate, high / rate), max(low / rate, high / rate))
}
