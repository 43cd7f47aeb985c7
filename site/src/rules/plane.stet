// Points and directions in a classroom, seen from the side. As on a canvas, y grows downward. The
// floor is at y = 0, so everything in the room has a negative y.
import vectors

pub type Vector = vectors.Vec2<F64>

pub const zero: Vector = xy(0.0, 0.0)

pub fn xy(x: F64, y: F64) -> Vector { vectors.vec2(x, y) }

// The unit vector that's `angle` radians clockwise from the x axis.
pub fn heading(angle: F64) -> Vector { xy(angle.cos(), angle.sin()) }

pub fn distance_squared(a: Vector, b: Vector) -> F64 {
  (a.x - b.x) * (a.x - b.x) + (a.y - b.y) * (a.y - b.y)
}

pub fn distance(a: Vector, b: Vector) -> F64 { distance_squared(a, b).sqrt() }

// The same direction, and no longer than `length`.
pub fn limited(vector: Vector, length: F64) -> Vector {
  if vector.length() > length { vector * (length / vector.length()) } else { vector }
}

pub fn mean(points: [Vector]) -> Vector {
  var total = zero
  for point in points { total += point }
  total / F64(max(points.size, 1))
}

pub data Bounds { left: F64, top: F64, right: F64, bottom: F64 }

pub fn Bounds.around(points: [Vector]) -> Bounds {
  var low = points.first() else zero
  var high = low
  for point in points {
    low = low.min(point)
    high = high.max(point)
  }

  Bounds { left: low.x, top: low.y, right: high.x, bottom: high.y }
}

pub fn Bounds.width(self) -> F64 { @right - @left }
pub fn Bounds.height(self) -> F64 { @bottom - @top }
pub fn Bounds.center(self) -> Vector { xy(@left + @right, @top + @bottom) / 2.0 }

pub fn Bounds.has(self, point: Vector) -> Bool {
  @left <= point.x <= @right and @top <= point.y <= @bottom
}

pub fn Bounds.corners(self) -> List<Vector> {
  [xy(@left, @top), xy(@right, @top), xy(@right, @bottom), xy(@left, @bottom)]
}
