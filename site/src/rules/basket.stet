// A wastebasket. The pupil curls up in it while he's soft, and tips it over by leaning once he's
// rigid. It rights itself when he has gone, so it can always be used again.
import ./clock { tick, ticks_a_second }
import ./lean { Lean }
import ./plane { Bounds, Vector, xy }
import ./pupil { Pupil }
import ./solid { Solid, bar }

// These are measured to the middle of its walls.
pub const half_width = 62.0
pub const height = 88.0
pub const wall_radius = 6.0

const least_ticks_down = 2 * ticks_a_second

pub data Basket {
  // The middle of its bottom, when it's standing.
  foot: Vector,
  fallen: Lean = :upright,
  ticks_down: Size = 0,
  // This follows `fallen`, from -1 when it lies to the left to 1 when it lies to the right.
  tilt: F64 = 0.0,
}

// Its inside, if it's standing and he's in it.
pub fn Basket.bowl(self, boy: Pupil) -> Bounds? {
  inside = @bounds()
  if @fallen == :upright and Bounds { ..inside, top: inside.top - 40.0 }.has(boy.center()) {
    inside
  } else {
    none
  }
}

// He can climb in, but it's too slippery to climb out of.
pub fn Basket.solids(self, boy: Pupil) -> List<Solid> {
  if @fallen != :upright { return [] }
  [-half_width, half_width].map(x => {
    wall = bar(@foot + xy(x, 0.0), @foot + xy(x, -height), wall_radius)
    if @bowl(boy) is none { wall.roughened() } else { wall }
  })
}

pub fn Basket.advance(edit self, boy: Pupil, lean: Lean) {
  if @fallen != :upright {
    @ticks_down += 1
    if @ticks_down > least_ticks_down and @is_clear_of(boy) { @fallen = :upright }
  } else if not boy.is_soft() and @bowl(boy) is not none {
    @fallen = lean
    @ticks_down = 0
  }

  @tilt += (@fallen.sign - @tilt).clamp(-2.5 * tick, 2.5 * tick)
}

fn Basket.bounds(self) -> Bounds {
  Bounds {
    left: @foot.x - half_width,
    top: @foot.y - height,
    right: @foot.x + half_width,
    bottom: @foot.y,
  }
}

fn Basket.is_clear_of(self, boy: Pupil) -> Bool {
  boy.drops().all(drop => (drop.x - @foot.x).abs() > half_width + 20.0)
}
