// The teacher stands still and repeats a routine, so where she's looking depends only on the time.
import ./clock { ticks_a_second }
import ./plane { Bounds, Vector, xy }
import ./sight { View }

pub const eye_height = 300.0

// She gives this much warning before she looks somewhere new.
const warning_ticks = ticks_a_second

// She looks between two bearings, which both move by `sweep` degrees while she does.
pub data Look { from: F64, to: F64, sweep: F64 = 0.0 }

// With no look, she's writing on the board.
pub data Spell { seconds: Int where 1 <= it <= 60, look: Look? = none }

pub data Teacher { x: F64, routine: List<Spell> }

pub fn Teacher.eye(self) -> Vector { xy(@x, -eye_height) }

// It's none while her back is turned.
pub fn Teacher.view(self, ticks: Size, screens: [Bounds]) -> View? {
  (index, elapsed) = try @place_at(ticks)
  @view_in(@routine[index], elapsed, screens)
}

// The view that she's about to have, if she's about to turn.
pub fn Teacher.coming_view(self, ticks: Size, screens: [Bounds]) -> View? {
  (now, _) = try @place_at(ticks)
  (soon, _) = try @place_at(ticks + warning_ticks)
  if soon == now { none } else { @view_in(@routine[soon], 0, screens) }
}

fn Teacher.view_in(self, spell: Spell, elapsed: Int, screens: [Bounds]) -> View? {
  look = try spell.look
  swept = look.sweep * clock.seconds(elapsed) / F64(spell.seconds)
  View { eye: @eye(), from: look.from + swept, to: look.to + swept, screens }
}

// Which spell she's in, and how many ticks of it have passed.
fn Teacher.place_at(self, ticks: Int) -> (Size, Int)? {
  period = @routine.sum(spell => spell.seconds * ticks_a_second)
  var elapsed = ticks % max(period, 1)
  for index, spell in @routine {
    if elapsed < spell.seconds * ticks_a_second { return (index, elapsed) }
    elapsed -= spell.seconds * ticks_a_second
  }

  none
}
