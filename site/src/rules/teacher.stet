// The teacher stands still and repeats a routine, so where she's looking depends only on the time.
import ./clock { ticks_a_second }
import ./plane { Bounds, Vector, xy }
import ./shadow { bearing_from }
import ./sight { View }

pub const eye_height = 300.0

// She gives this much warning before she looks somewhere new.
const warning_ticks = ticks_a_second

// She looks between two bearings, which both move by `sweep` degrees while she does.
pub data Look { from: F64, to: F64, sweep: F64 = 0.0 }

// With no look, she's writing on the board.
pub data Spell { seconds: Int where 1 <= it <= 60, look: Look? = none }

pub data Teacher { x: F64, routine: List<Spell> }

pub fn Teacher.eye(self) -> Vector { xy(@x, -eye_height) }

// It's none while her back is turned.
pub fn Teacher.view(self, ticks: Size, screens: [Bounds]) -> View? {
  claim every point: Vector {
    (result is some(gaze) and gaze.covers(point)) == @faces(ticks, point)
  }

  claim if result is some(gaze) {
    identical(gaze.eye, @eye()) and identical(gaze.screens[..], screens)
  }

  (index, elapsed) = try @place_at(ticks)
  @view_in(@routine[index], elapsed, screens)
}

// The view that she's about to have, if she's about to turn.
pub fn Teacher.coming_view(self, ticks: Size, screens: [Bounds]) -> View? {
  (now, _) = try @place_at(ticks)
  (soon, _) = try @place_at(ticks + warning_ticks)
  if soon == now { none } else { @view_in(@routine[soon], 0, screens) }
}

fn Teacher.view_in(self, spell: Spell, elapsed: Int, screens: [Bounds]) -> View? {
  look = try spell.look
  swept = look.sweep * clock.seconds(elapsed) / F64(spell.seconds)
  View { eye: @eye(), from: look.from + swept, to: look.to + swept, screens }
}

// Which spell she's in, and how many ticks of it have passed.
fn Teacher.place_at(self, ticks: Int) -> (Size, Int)? {
  require ticks >= 0

  claim every index in 0..@routine.size {
    @is_in_spell(index, ticks) == (result is some((found, _)) and found == index)
  }

  claim if result is some((index, elapsed)) {
    index < @routine.size and elapsed == @ticks_into(index, ticks)
  }

  period = @routine.sum(spell => spell.seconds * ticks_a_second)
  var elapsed = ticks % max(period, 1)
  for index, spell in @routine {
    invariant elapsed == @ticks_into(index, ticks) and elapsed >= 0

    if elapsed < spell.seconds * ticks_a_second { return (index, elapsed) }
    elapsed -= spell.seconds * ticks_a_second
  }

  none
}

// Whether her routine has her looking toward the point at this time, whatever is in the way.
pub spec fn Teacher.faces(self, ticks: Size, point: Vector) -> Bool {
  any index, spell in @routine {
    @is_in_spell(index, ticks) and spell.look is some(look) and {
      swept = look.sweep * (F64(@ticks_into(index, ticks)) / 120.0) / F64(spell.seconds)
      look.from + swept <= bearing_from(@eye(), point) <= look.to + swept
    }
  }
}

spec fn Teacher.is_in_spell(self, index: Int, ticks: Int) -> Bool {
  0 <= index < @routine.size and 0 <= @ticks_into(index, ticks) < @routine[index].seconds * 120
}

// The time since a spell began, in this round of her routine. It's negative if that's still to
// come.
spec fn Teacher.ticks_into(self, index: Int, ticks: Int) -> Int {
  require 0 <= index <= @routine.size

  ticks % max(length_of(@routine), 1) - length_of(@routine[..index])
}

spec fn length_of(spells: [Spell]) -> Int { spells.sum(spell => spell.seconds * 120) }
