// How the pupil moves while he's soft. He's a thick liquid, simulated by the double density
// relaxation of Clavet, Beaudoin and Poulin (2005).
import ./anatomy { Part }
import ./clock { tick }
import ./lean { Lean }
import ./plane { Bounds, Vector, distance_squared, limited, mean, xy, zero }
import ./shape { Hold, drop_radius }
import ./solid { Gap, Solid }

pub const gravity = 900.0

// Drops press on each other within this distance.
const range = 26.0
const rest_density = 2.3
const stiffness = 0.5
const near_stiffness = 0.8
const viscosity = 0.25

// A hold pulls back from this length, well before it would be out of reach.
const longest_hold = 15.0

const ooze_speed = 185.0
const lean_force = 560.0
const creep_speed = 190.0
const creep_force = 2100.0
const cling_force = 900.0
const leaning_drag = 4.5
const resting_drag = 30.0

// Each drop is drawn gently toward his middle, so he plumps up again after a squeeze.
const gathering = 4.0
const head_gathering = 70.0
const curling = 30.0

// At this speed a drop moves less than its radius in a tick, so it can't skip through a solid.
const top_speed = 600.0

// A rough solid grips the drops that are this close to it.
const grip_range = 36.0

// Two drops that are in range. `closeness` falls from 1 when they coincide to 0 at the range's end.
data Pair { a: Size, b: Size, closeness: F64, direction: Vector }

// Where the drops would be a tick from now. `bowl` is the hollow that he's lying in, if any.
pub fn flowed(
  drops: [Vector],
  velocities: [Vector],
  holds: [Hold],
  lean: Lean,
  solids: [Solid],
  bowl: Bounds? = none,
) -> List<Vector> {
  nearby = solid.near(solids, drops, grip_range)
  var speeds = if bowl is some(inside) {
    curled(drops, velocities, inside)
  } else {
    urged(drops, velocities, lean, nearby)
  }

  keep_head(edit speeds, drops)
  thicken(edit speeds, pairs_in(drops))

  var next =
    List.filled_by(drops.size, index => drops[index] + limited(speeds[index], top_speed) * tick)
  even_out(edit next)
  for _ in 0..3 {
    tighten(edit next, holds)
    keep_out(edit next, nearby)
  }

  next
}

// The drops' velocities once gravity, his lean and the furniture have acted on them.
fn urged(drops: [Vector], velocities: [Vector], lean: Lean, solids: [Solid]) -> List<Vector> {
  center = mean(drops)
  List.filled_by(drops.size, index => {
    (drop, velocity) = (drops[index], velocities[index])
    push = lean_force * effort(velocity.x * lean.sign, ooze_speed)
    var force = xy(lean.sign * push, gravity) + (center - drop) * gathering
    for surface in solids { force += grip(surface, drop, velocity, lean) }
    velocity + force * tick
  })
}

// In a bowl he curls up, and hauls in whatever is still hanging over the rim.
fn curled(drops: [Vector], velocities: [Vector], bowl: Bounds) -> List<Vector> {
  List.filled_by(drops.size, index => {
    (drop, velocity) = (drops[index], velocities[index])
    pull = limited((way_into(bowl, drop) - drop) * curling, creep_force)
    velocity + (pull - velocity * leaning_drag) * tick
  })
}

// A drop that's outside a bowl heads up past the rim, then across, and then down to the middle.
fn way_into(bowl: Bounds, drop: Vector) -> Vector {
  if bowl.left < drop.x < bowl.right { return bowl.center() - xy(0.0, 6.0) }
  if drop.y < bowl.top { xy(bowl.center().x, bowl.top - 30.0) } else { xy(drop.x, bowl.top - 50.0) }
}

// Every surface drags on the drops that touch it. A rough one holds them too, and they creep along
// it the way that he leans, up its near side and over its top.
fn grip(surface: Solid, drop: Vector, velocity: Vector, lean: Lean) -> Vector {
  Gap { distance, normal } = surface.gap_to(drop)
  if distance > (if surface.is_rough { grip_range } else { drop_radius + 1.0 }) { return zero }

  cling = if surface.is_rough { normal * (-cling_force * normal.x.abs()) } else { zero }
  if lean == :upright { return cling - velocity * resting_drag }

  is_far_side = normal.x * lean.sign > 0.7 or normal.y > 0.3
  if not surface.is_rough or is_far_side { return cling * 0.6 - velocity * leaning_drag }

  onward = xy(-normal.y, normal.x) * lean.sign
  cling + onward * (creep_force * effort(velocity.dot(onward), creep_speed))
}

// He pushes less as he nears the speed that he's after.
fn effort(speed: F64, wanted: F64) -> F64 { (1.0 - speed / wanted).clamp(0.0, 1.0) }

// His head holds together better than the rest of him, so that there's somewhere for his face.
fn keep_head(edit velocities: [Vector], drops: [Vector]) {
  head = Part.head.among(drops)
  center = mean(head)
  pulls = head.map(drop => limited(center - drop, range) * head_gathering)

  // The pulls have to cancel out, or he'd drag himself along by the head.
  excess = mean(pulls)
  for index, pull in pulls { velocities[index] += (pull - excess) * tick }
}

fn pairs_in(drops: [Vector]) -> List<Pair> {
  var pairs = List<Pair>()
  for b in 1..drops.size {
    for a in 0..b {
      squared = distance_squared(drops[a], drops[b])
      if squared >= range * range { continue }
      length = squared.sqrt()

      // Drops that have been pressed onto one spot still need a way to part.
      direction = if length > 0.001 { (drops[b] - drops[a]) / length } else { xy(0.6, 0.8) }
      pairs.push(Pair { a, b, closeness: 1.0 - length / range, direction })
    }
  }

  pairs
}

// Neighbors share their speed, which makes him treacle and not water.
fn thicken(edit velocities: [Vector], pairs: [Pair]) {
  for pair in pairs {
    shared = (velocities[pair.b] - velocities[pair.a]) * (viscosity * pair.closeness)
    velocities[pair.a] += shared
    velocities[pair.b] -= shared
  }
}

// Crowded drops push apart and sparse ones pull together, which keeps his volume and rounds his
// edges.
fn even_out(edit drops: [Vector]) {
  pairs = pairs_in(drops)
  var pressures = List.filled(drops.size, -stiffness * rest_density)
  var near_pressures = List.filled(drops.size, 0.0)
  for pair in pairs {
    density = pair.closeness * pair.closeness
    for index in [pair.a, pair.b] {
      pressures[index] += stiffness * density
      near_pressures[index] += near_stiffness * density * pair.closeness
    }
  }

  for pair in pairs {
    near_pressure = (near_pressures[pair.a] + near_pressures[pair.b]) * pair.closeness
    pressure = pressures[pair.a] + pressures[pair.b] + near_pressure
    push = pair.direction * (pressure * pair.closeness / 2.0)
    drops[pair.a] -= push
    drops[pair.b] += push
  }
}

fn tighten(edit drops: [Vector], holds: [Hold]) {
  for index, hold in holds {
    strand = drops[hold.anchor] - drops[index]
    excess = (strand - limited(strand, longest_hold)) / 2.0
    drops[index] += excess
    drops[hold.anchor] -= excess
  }
}

fn keep_out(edit drops: [Vector], solids: [Solid]) {
  for obstacle in solids {
    for edit drop in drops {
      gap = obstacle.gap_to(drop)
      if gap.distance < drop_radius { drop += gap.normal * (drop_radius - gap.distance) }
    }
  }
}
