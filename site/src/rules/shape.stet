// The pupil is a cluster of drops. A Shape says where they are, and can only be made if they're
// all in one piece.
import ./plane { Vector, distance_squared }

pub const drop_radius = 8.0

// Two drops that are this close are drawn as one mass. It's too short to reach through any
// furniture.
pub const reach = 22.0

pub fn are_joined(a: Vector, b: Vector) -> Bool {
  // "One piece" rests on this, so it's spelled out without the helpers.
  claim result == ((a.x - b.x) * (a.x - b.x) + (a.y - b.y) * (a.y - b.y) <= 22.0 * 22.0)

  distance_squared(a, b) <= reach * reach
}

// A drop holds on to its `anchor`, and is `depth` holds away from the first drop.
pub data Hold { anchor: Size, depth: Size }

pub type Shape { pub readonly drops: List<Vector>, pub readonly holds: List<Hold> }
  claim @holds.size == @drops.size
  claim every index in 1..@drops.size { is_held(@drops, @holds, index) }

// Returns none if the drops are in several pieces.
pub fn Shape.joining(take drops: List<Vector>) -> Shape? {
  claim if result is some(shape) { identical(shape.drops, drops) }

  holds = shortest_holds(drops)
  if holds.size != drops.size { return none }
  for index in 1..drops.size {
    if not is_held(drops, holds, index) { return none }
  }

  Shape { drops, holds }
}

fn is_held(drops: [Vector], holds: [Hold], index: Size) -> Bool {
  require holds.size == drops.size, index < drops.size

  hold = holds[index]
  hold.anchor < drops.size
    and holds[hold.anchor].depth < hold.depth
    and are_joined(drops[index], drops[hold.anchor])
}

// The minimum spanning tree, by Prim's algorithm. If any tree has no hold that's out of reach, this
// one hasn't.
fn shortest_holds(drops: [Vector]) -> List<Hold> {
  var holds = List.filled(drops.size, Hold { anchor: 0, depth: 0 })
  var gaps = List.filled(drops.size, F64.infinity())
  var loose = List.filled_by(max(drops.size - 1, 0), index => index + 1)
  var newest = 0
  while not loose.is_empty() {
    var nearest = 0
    for place, index in loose {
      gap = distance_squared(drops[index], drops[newest])
      if gap < gaps[index] {
        gaps[index] = gap
        holds[index] = Hold { anchor: newest, depth: holds[newest].depth + 1 }
      }

      if gaps[index] < gaps[loose[nearest]] { nearest = place }
    }

    newest = loose.swap_remove(nearest)
  }

  holds
}

// This is what "one piece" means. However the drops are sorted into two groups, with some in each,
// a drop of one group is joined to a drop of the other.
pub proof fn cannot_be_parted(shape: Shape, groups: [Bool], stray: Size) {
  require groups.size == shape.drops.size, stray < groups.size, groups[stray] != groups[0]
  claim any a in 0..groups.size {
    any b in 0..groups.size {
      groups[a] != groups[b] and are_joined(shape.drops[a], shape.drops[b])
    }
  }

  decreases shape.holds[stray].depth

  anchor = shape.holds[stray].anchor
  if groups[anchor] == groups[stray] { cannot_be_parted(shape, groups, anchor) }
}
