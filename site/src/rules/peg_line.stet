// A moving line of pegs, for hanging up the class's work. Its pegs slip through the pupil while
// he's soft, and are solid while he's rigid. Nothing here knows what a hook is: other shapes just
// fall off.
import ./clock { tick }
import ./plane { Vector, distance }
import ./pupil { Pupil }
import ./shape { drop_radius }
import ./solid { Solid, bar }

// A peg is thinner than a chair's back, so it can rise through one into his crook.
pub const peg_radius = 7.0

const speed = 165.0
const spacing = 270.0

pub data PegLine { path: List<Vector>, traveled: F64 = 0.0 }

pub fn PegLine.advance(edit self) { @traveled = (@traveled + speed * tick).floor_mod(spacing) }

pub fn PegLine.pegs(self) -> List<Solid> {
  var pegs = List<Solid>(), along = @traveled
  for index in 1..@path.size {
    (from, to) = (@path[index - 1], @path[index])
    direction = (to - from).normalize_or_zero()
    while along < distance(from, to) {
      point = from + direction * along
      pegs.push(Solid { ..bar(point, point, peg_radius), velocity: direction * speed })
      along += spacing
    }

    along -= distance(from, to)
  }

  pegs
}

// A peg that's already inside him slips too, so he can't be skewered by stiffening around one.
pub fn PegLine.solids(self, boy: Pupil) -> List<Solid> {
  if boy.is_soft() { return [] }
  drops = boy.drops()
  @pegs().filter(peg => drops.all(drop => peg.gap_to(drop).distance > drop_radius / 2.0))
}
