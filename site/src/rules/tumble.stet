// How the pupil moves while he's rigid. Nothing here can change his shape, since all that it
// returns is where that shape is and how it's turned.
import ./clock { tick }
import ./flow { gravity }
import ./form { Form }
import ./lean { Lean }
import ./plane { Vector, heading, limited, mean, xy, zero }
import ./shape { drop_radius }
import ./solid { Solid }

const friction = 0.8
const top_speed = 750.0
const top_spin = 12.0

// A drop counts as a contact from this far off, so that it's stopped before it sinks in.
const contact_margin = 8.0

// A shape is turned by `angle` about its `pivot`, which is then moved to `position`.
pub data Pose { pivot: Vector, position: Vector, angle: F64 = 0.0 }

// The pose that leaves these drops where they are.
pub fn Pose.of_drops(drops: [Vector]) -> Pose { Pose { pivot: mean(drops), position: mean(drops) } }

pub fn Pose.place(self, drops: [Vector]) -> List<Vector> {
  turn = heading(@angle)
  drops.map(drop => (drop - @pivot).rotate(turn) + @position)
}

pub fn Pose.after(self, motion: Motion) -> Pose {
  Pose { ..self, position: @position + motion.velocity * tick, angle: @angle + motion.spin * tick }
}

pub data Motion { velocity: Vector = zero, spin: F64 = 0.0 }

// The one motion that has the same momentum as all of these drops.
pub fn Motion.of_drops(drops: [Vector], velocities: [Vector]) -> Motion {
  center = mean(drops)
  var turning = 0.0
  for index, drop in drops { turning += (drop - center).cross(velocities[index]) }
  Motion { velocity: mean(velocities), spin: turning / F64(drops.size) / inertia_of(drops) }
}

// The velocity of the point that's `arm` away from his middle.
pub fn Motion.at(self, arm: Vector) -> Vector { @velocity + xy(-arm.y, arm.x) * @spin }

// A drop that touches a solid, or soon may. `support` and `traction` are the impulses that it has
// had so far in this tick.
data Contact {
  arm: Vector,
  normal: Vector,
  clearance: F64,
  surface_velocity: Vector,
  support: F64 = 0.0,
  traction: F64 = 0.0,
}

// In a tight spot he could lever himself into the furniture. So once a drop has sunk in, it loses
// its grip and he stops turning, until he has been squeezed back out.
fn Contact.is_jammed(self) -> Bool { @clearance < -1.0 }

fn Contact.is_standing_still(self) -> Bool { @surface_velocity == zero }

// His motion for the next tick, found by sequential impulses.
pub fn Motion.next(self, drops: [Vector], form: Form, lean: Lean, solids: [Solid]) -> Motion {
  inertia = inertia_of(drops)
  var contacts = contacts_of(drops, solids)

  // A peg never stops, so it has to slip if it's pressing him into the furniture.
  if contacts.any(contact => contact.is_standing_still() and contact.is_jammed()) {
    contacts.retain(contact => contact.is_standing_still())
  }

  var motion = Motion { velocity: @velocity + xy(0.0, gravity * tick), spin: @spin }
  has_footing = not contacts.is_empty() and not contacts.any(contact => contact.is_jammed())
  if has_footing {
    motion.spin += turning_effort(@spin, form, lean, inertia) * tick
  }

  for _ in 0..12 {
    for edit contact in contacts {
      motion.meet(edit contact, inertia, lean.sign * form.scoot_speed)
    }
  }

  Motion {
    velocity: limited(motion.velocity, top_speed),
    spin: motion.spin.clamp(-top_spin, top_spin),
  }
}

// He turns the way that he leans, and otherwise brakes.
fn turning_effort(spin: F64, form: Form, lean: Lean, inertia: F64) -> F64 {
  if lean == :upright { return -4.0 * spin }
  if spin * lean.sign > form.top_spin { return 0.0 }
  lean.sign * gravity * form.leverage / inertia
}

fn Motion.meet(edit self, edit contact: Contact, inertia: F64, scoot_speed: F64) {
  (arm, normal) = (contact.arm, contact.normal)

  // A drop may close its gap in one tick, but one that has sunk in is eased out.
  least_speed = if contact.clearance > 0.0 {
    -contact.clearance / tick
  } else {
    min(-contact.clearance * 15.0, 90.0)
  }

  shortfall = least_speed - (@at(arm) - contact.surface_velocity).dot(normal)
  support = max(contact.support + shortfall * mass_along(normal, arm, inertia), 0.0)
  @push(normal * (support - contact.support), arm, inertia)
  contact.support = support

  // He can only scoot on ground that's fairly level, and that's standing still.
  tangent = xy(-normal.y, normal.x)
  is_ground = normal.y < -0.8 and contact.is_standing_still()
  slip =
    (if is_ground { scoot_speed } else { 0.0 }) - (@at(arm) - contact.surface_velocity).dot(tangent)
  grip = if contact.is_jammed() { 0.0 } else { support * friction }
  traction = (contact.traction + slip * mass_along(tangent, arm, inertia)).clamp(-grip, grip)
  @push(tangent * (traction - contact.traction), arm, inertia)
  contact.traction = traction
}

fn Motion.push(edit self, impulse: Vector, arm: Vector, inertia: F64) {
  @velocity += impulse
  @spin += arm.cross(impulse) / inertia
}

// How heavy he feels to a push in this direction at this point, if his whole mass is 1.
fn mass_along(direction: Vector, arm: Vector, inertia: F64) -> F64 {
  1.0 / (1.0 + arm.cross(direction) * arm.cross(direction) / inertia)
}

fn inertia_of(drops: [Vector]) -> F64 {
  center = mean(drops)
  var total = 0.0
  for drop in drops { total += (drop - center).length_squared() }
  total / F64(drops.size) + drop_radius * drop_radius / 2.0
}

fn contacts_of(drops: [Vector], solids: [Solid]) -> List<Contact> {
  center = mean(drops)
  var contacts = List<Contact>()
  for obstacle in solid.near(solids, drops, drop_radius + contact_margin) {
    for drop in drops {
      gap = obstacle.gap_to(drop)
      clearance = gap.distance - drop_radius
      if clearance > contact_margin { continue }
      arm = drop - gap.normal * drop_radius - center
      contacts.push(Contact {
        arm,
        normal: gap.normal,
        clearance,
        surface_velocity: obstacle.velocity,
      })
    }
  }

  contacts
}
