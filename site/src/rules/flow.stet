// How the pupil moves while he's soft. He's a thick liquid, simulated by the double density
// relaxation of Clavet, Beaudoin and Poulin (2005).
import ./anatomy { Part }
import ./clock { tick }
import ./lean { Lean }
import ./plane { Vector, distance_squared, limited, mean, xy, zero }
import ./shape { Hold, drop_radius }
import ./solid { Solid }

pub const gravity = 900.0

// Drops press on each other within this distance.
const range = 26.0
const rest_density = 2.3
const stiffness = 0.5
const near_stiffness = 0.8
const viscosity = 0.25

// A hold pulls back from this length, well before it would be out of reach.
const longest_hold = 15.0

const ooze_speed = 150.0
const lean_force = 560.0
const climb_force = 1800.0
const cling_force = 900.0
const leaning_drag = 4.5
const resting_drag = 30.0

// Each drop is drawn gently toward his middle, so he plumps up again after a squeeze.
const gathering = 4.0
const head_gathering = 35.0

// At this speed a drop moves less than its radius in a tick, so it can't skip through a solid.
const top_speed = 600.0

// A rough solid grips the drops that are this close to it.
const grip_range = 36.0

// Two drops that are in range. `closeness` falls from 1 when they coincide to 0 at the range's end.
data Pair { a: Size, b: Size, closeness: F64, direction: Vector }

// Where the drops would be a tick from now.
pub fn flowed(
  drops: [Vector],
  velocities: [Vector],
  holds: [Hold],
  lean: Lean,
  solids: [Solid],
) -> List<Vector> {
  nearby = solid.near(solids, drops, grip_range)
  var speeds = urged(drops, velocities, lean, nearby)
  keep_head(edit speeds, drops)
  thicken(edit speeds, pairs_in(drops))

  var next =
    List.filled_by(drops.size, index => drops[index] + limited(speeds[index], top_speed) * tick)
  even_out(edit next)
  for _ in 0..3 {
    tighten(edit next, holds)
    keep_out(edit next, nearby)
  }

  next
}

// The drops' velocities once gravity, his lean and the furniture have acted on them.
fn urged(drops: [Vector], velocities: [Vector], lean: Lean, solids: [Solid]) -> List<Vector> {
  center = mean(drops)
  List.filled_by(drops.size, index => {
    (drop, velocity) = (drops[index], velocities[index])
    effort = (1.0 - velocity.x * lean.sign / ooze_speed).clamp(0.0, 1.0)
    var force = xy(lean.sign * lean_force * effort, gravity) + (center - drop) * gathering
    for surface in solids { force += grip(surface, drop, velocity, lean) }
    velocity + force * tick
  })
}

// Every surface drags on the drops that touch it. A rough one holds them too, and they climb it if
// he leans into it.
fn grip(surface: Solid, drop: Vector, velocity: Vector, lean: Lean) -> Vector {
  gap = surface.gap_to(drop)
  if gap.distance > (if surface.is_rough { grip_range } else { drop_radius + 1.0 }) { return zero }
  drag = velocity * -(if lean == :upright { resting_drag } else { leaning_drag })
  if not surface.is_rough { return drag }

  steepness = gap.normal.x.abs()
  facing = max(-gap.normal.x * lean.sign, 0.0)
  drag + xy(0.0, -climb_force * facing * steepness) - gap.normal * (cling_force * steepness)
}

// His head holds together better than the rest of him, so that there's somewhere for his face.
fn keep_head(edit velocities: [Vector], drops: [Vector]) {
  head = Part.head.among(drops)
  center = mean(head)
  for index, drop in head {
    velocities[index] += (center - drop) * (head_gathering * tick)
  }
}

fn pairs_in(drops: [Vector]) -> List<Pair> {
  var pairs = List<Pair>()
  for b in 1..drops.size {
    for a in 0..b {
      squared = distance_squared(drops[a], drops[b])
      if squared >= range * range { continue }
      length = squared.sqrt()

      // Drops that have been pressed onto one spot still need a way to part.
      direction = if length > 0.001 { (drops[b] - drops[a]) / length } else { xy(0.6, 0.8) }
      pairs.push(Pair { a, b, closeness: 1.0 - length / range, direction })
    }
  }

  pairs
}

// Neighbors share their speed, which makes him treacle and not water.
fn thicken(edit velocities: [Vector], pairs: [Pair]) {
  for pair in pairs {
    shared = (velocities[pair.b] - velocities[pair.a]) * (viscosity * pair.closeness)
    velocities[pair.a] += shared
    velocities[pair.b] -= shared
  }
}

// Crowded drops push apart and sparse ones pull together, which keeps his volume and rounds his
// edges.
fn even_out(edit drops: [Vector]) {
  pairs = pairs_in(drops)
  var pressures = List.filled(drops.size, -stiffness * rest_density)
  var near_pressures = List.filled(drops.size, 0.0)
  for pair in pairs {
    density = pair.closeness * pair.closeness
    for index in [pair.a, pair.b] {
      pressures[index] += stiffness * density
      near_pressures[index] += near_stiffness * density * pair.closeness
    }
  }

  for pair in pairs {
    near_pressure = (near_pressures[pair.a] + near_pressures[pair.b]) * pair.closeness
    pressure = pressures[pair.a] + pressures[pair.b] + near_pressure
    push = pair.direction * (pressure * pair.closeness / 2.0)
    drops[pair.a] -= push
    drops[pair.b] += push
  }
}

fn tighten(edit drops: [Vector], holds: [Hold]) {
  for index, hold in holds {
    strand = drops[hold.anchor] - drops[index]
    excess = (strand - limited(strand, longest_hold)) / 2.0
    drops[index] += excess
    drops[hold.anchor] -= excess
  }
}

fn keep_out(edit drops: [Vector], solids: [Solid]) {
  for obstacle in solids {
    for edit drop in drops {
      gap = obstacle.gap_to(drop)
      if gap.distance < drop_radius { drop += gap.normal * (drop_radius - gap.distance) }
    }
  }
}
