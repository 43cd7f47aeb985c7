// Which part of the room the canvas shows. A wide canvas shows all of it, and a narrow one follows
// the pupil.
import ../rules/plane { Bounds }
import ../rules/room

pub const floor_depth = 80.0

// `aspect` is the canvas's width over its height.
pub fn frame(aspect: F64, focus_x: F64) -> Bounds {
  width = min((room.height + floor_depth) * aspect, room.width)
  left = (focus_x - width * 0.4).clamp(0.0, room.width - width)
  Bounds { left, top: -room.height, right: left + width, bottom: floor_depth }
}

expect frame(16.0 / 7.0, 1500.0) == Bounds { left: 0.0, top: -620.0, right: 1600.0, bottom: 80.0 }
expect frame(1.0, 100.0).left == 0.0
expect frame(1.0, 780.0).left == 500.0
expect frame(1.0, 1550.0).right == 1600.0
