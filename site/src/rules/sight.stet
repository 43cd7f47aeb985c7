// What the teacher can see. The rules and the picture both get her view from here.
import ./plane { Bounds, Vector, xy }
import ./shadow { are_to_scale, bearing_from, hair, is_within, may_hide, surely_hides }

part proofs/sight

// This is farther than any two points of a room are apart.
const farthest = 2400.0

// Her view fans out from her eye between two bearings, and stops at the furniture in `screens`. A
// bearing is in degrees from straight down, so -90 is to the left and 90 is to the right.
pub data View { eye: Vector, from: F64, to: F64, screens: List<Bounds> }

pub fn View.sees(self, point: Vector) -> Bool {
  // She sees nothing outside her bearings or behind a screen, and she sees everything else.
  claim if result {
    @covers(point) and every screen in @screens { not surely_hides(screen, @eye, point) }
  } else {
    not @covers(point) or any screen in @screens { may_hide(screen, @eye, point) }
  }

  prove every screen in @screens { casts_its_shadow(screen, @eye, point) } by {
    shadow_is_right(screen, @eye, point)
  }

  @from <= @bearing_of(point) <= @to and @depth(point - @eye) >= 1.0
}

pub spec fn View.covers(self, point: Vector) -> Bool { @from <= bearing_from(@eye, point) <= @to }

// The corners of the area that she sees.
pub fn View.outline(self) -> List<Vector> {
  var bearings = List.filled_by(13, step => @from + (@to - @from) * F64(step) / 12.0)
  for corner in @screens.flat_map(screen => screen.corners()) {
    for bearing in [@bearing_of(corner) - 0.001, @bearing_of(corner) + 0.001] {
      if @from < bearing < @to { bearings.push(bearing) }
    }
  }

  bearings.sort_with((a, b) => a < b)
  var corners: List<Vector> = [@eye]
  for bearing in bearings {
    direction = xy(bearing.to_radians().sin(), bearing.to_radians().cos())
    corners.push(@eye + direction * @depth(direction))
  }

  corners
}

fn View.bearing_of(self, point: Vector) -> F64 {
  (point.x - @eye.x).atan2(point.y - @eye.y).to_degrees()
}

// How far she sees in a direction, as a multiple of its length.
fn View.depth(self, direction: Vector) -> F64 {
  claim (result >= 1.0) == every screen in @screens { not stops_short(screen, @eye, direction) }

  var nearest = farthest
  for index, screen in @screens {
    // The claim, for the screens that have been looked at so far.
    invariant (nearest >= 1.0)
      == every earlier in @screens[..index] { not stops_short(earlier, @eye, direction) }

    if meeting(screen, @eye, direction) is some(reach) { nearest = min(nearest, reach) }
  }

  nearest
}

// How far a ray goes before it meets the screen, if it ever does.
fn meeting(screen: Bounds, eye: Vector, direction: Vector) -> F64? {
  (enter_x, leave_x) = crossing(screen.left - eye.x, screen.right - eye.x, direction.x)
  (enter_y, leave_y) = crossing(screen.top - eye.y, screen.bottom - eye.y, direction.y)
  enter = max(max(enter_x, enter_y), 0.0)
  if enter <= leave_x and enter <= leave_y { enter } else { none }
}

// When something that leaves 0 at this rate is first and last between `low` and `high`.
fn crossing(low: F64, high: F64, rate: F64) -> (F64, F64) {
  if rate.abs() < 1e-9 {
    return if low <= 0.0 <= high { (-farthest, farthest) } else { (farthest, -farthest) }
  }

  (min(low / rate, high / rate), max(low / rate, high / rate))
}
