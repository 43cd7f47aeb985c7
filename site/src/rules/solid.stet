// What the pupil bumps into. Every solid is a box with rounded corners, which may be tilted.
import ./plane { Bounds, Vector, distance, xy, zero }

pub data Solid {
  center: Vector,
  // Half of the box's size, before the rounding is added to each side.
  half: Vector,
  rounding: F64,
  axis: Vector = xy(1.0, 0.0),
  velocity: Vector = zero,
  // He can ooze up a rough solid, and he clings to it.
  is_rough: Bool = false,
}

// How far a point is outside a solid, which is negative inside it, and the way out.
pub data Gap { distance: F64, normal: Vector }

pub fn block(bounds: Bounds) -> Solid {
  rounding = 5.0
  half = xy(bounds.width(), bounds.height()) / 2.0 - rounding
  Solid { center: bounds.center(), half, rounding }
}

pub fn bar(from: Vector, to: Vector, radius: F64) -> Solid {
  Solid {
    center: (from + to) / 2.0,
    half: xy(distance(from, to) / 2.0, 0.0),
    rounding: radius,
    axis: (to - from).normalize() else xy(1.0, 0.0),
  }
}

pub fn Solid.roughened(self) -> Solid { Solid { ..self, is_rough: true } }

pub fn Solid.gap_to(self, point: Vector) -> Gap {
  local = @to_local(point)
  beyond = local.abs() - @half
  side = xy(1.0.copysign(local.x), 1.0.copysign(local.y))
  (length, way_out) = if beyond.x > 0.0 and beyond.y > 0.0 {
    (beyond.length(), beyond.normalize_or_zero().times(side))
  } else if beyond.x > beyond.y {
    (beyond.x, xy(side.x, 0.0))
  } else {
    (beyond.y, xy(0.0, side.y))
  }

  Gap { distance: length - @rounding, normal: way_out.rotate(@axis) }
}

// The solids that may be within `margin` of any of the points.
pub fn near(solids: [Solid], points: [Vector], margin: F64) -> List<Solid> {
  bounds = Bounds.around(points)
  radius = bounds.width().hypot(bounds.height()) / 2.0
  solids.filter(solid => solid.gap_to(bounds.center()).distance < radius + margin)
}

fn Solid.to_local(self, point: Vector) -> Vector {
  offset = point - @center
  xy(@axis.dot(offset), @axis.cross(offset))
}
