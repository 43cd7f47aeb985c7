// The furniture that stays where it's put.
import ./plane { Bounds, Vector, xy }
import ./solid { Solid, bar, block }

const seat_height = 64.0
const cart_clearance = 34.0
pub const post_radius = 8.0
pub const plank_thickness = 14.0

pub type Kind = chair | desk | books | cupboard | cart | ramp_up | ramp_down

pub data Piece { kind: Kind, bounds: Bounds }

// A chair faces right, so its back is at `left`.
pub fn chair(left: F64) -> Piece { standing(:chair, left, 88.0, 158.0) }
pub fn desk(left: F64) -> Piece { standing(:desk, left, 130.0, 114.0) }
pub fn cart(left: F64) -> Piece { standing(:cart, left, 130.0, 200.0) }
pub fn books(left: F64, height: F64) -> Piece { standing(:books, left, 96.0, height) }

pub fn cupboard(left: F64, width: F64, height: F64) -> Piece {
  standing(:cupboard, left, width, height)
}

pub fn ramp_up(left: F64, width: F64, height: F64) -> Piece {
  standing(:ramp_up, left, width, height)
}

pub fn ramp_down(left: F64, width: F64, height: F64) -> Piece {
  standing(:ramp_down, left, width, height)
}

fn standing(kind: Kind, left: F64, width: F64, height: F64) -> Piece {
  Piece { kind, bounds: Bounds { left, top: -height, right: left + width, bottom: 0.0 } }
}

pub fn Piece.solids(self) -> List<Solid> {
  // What stands on the floor goes on below it, so that there's no crack under its round corners.
  sunk = Bounds { ..@bounds, bottom: @bounds.bottom + 10.0 }
  match @kind {
    :chair => [
      bar(@back_top(), xy(@back_top().x, @bounds.bottom), post_radius).roughened(),
      block(Bounds { ..sunk, left: @back_top().x, top: @seat_corner().y }).roughened(),
    ]
    :desk => [block(Bounds { ..@bounds, bottom: @bounds.top + plank_thickness })]
    :books => [block(sunk).roughened()]
    :cupboard => [block(sunk)]
    :cart => [block(@cart_body())]
    :ramp_up | :ramp_down => {
      (toe, peak, heel) = @ramp_corners()
      [bar(toe, peak, post_radius).roughened(), bar(peak, heel, post_radius).roughened()]
    }
  }
}

// The part of it that the teacher can't see through.
pub fn Piece.screen(self) -> Bounds? {
  match @kind {
    :chair | :desk | :ramp_up | :ramp_down => none
    :books | :cupboard => @bounds
    :cart => @cart_body()
  }
}

pub fn Piece.back_top(self) -> Vector { xy(@bounds.left, @bounds.top) + post_radius }

pub fn Piece.seat_corner(self) -> Vector {
  xy(@bounds.left + 2.0 * post_radius, @bounds.bottom - seat_height)
}

pub fn Piece.cart_body(self) -> Bounds {
  Bounds { ..@bounds, bottom: @bounds.bottom - cart_clearance }
}

// A ramp's toe, peak and heel. Its edges are `post_radius` outside these.
pub fn Piece.ramp_corners(self) -> (Vector, Vector, Vector) {
  (low, high) = if @kind == :ramp_up {
    (@bounds.left, @bounds.right)
  } else {
    (@bounds.right, @bounds.left)
  }

  base = @bounds.bottom + post_radius
  (xy(low, base), xy(high, @bounds.top + post_radius), xy(high, base))
}
