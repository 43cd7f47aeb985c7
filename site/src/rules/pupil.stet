// The pupil, who is always one Shape in one Pose. Flowing gives him a new shape, and tumbling a new
// pose. Softening and stiffening change neither.
import ./anatomy
import ./clock { tick }
import ./flow
import ./form { Form }
import ./lean { Lean }
import ./plane { Bounds, Vector, zero }
import ./shape { Shape }
import ./solid { Solid }
import ./tumble { Motion, Pose }

pub type State = soft(velocities: List<Vector>) | rigid(motion: Motion, form: Form)

pub type Pupil { pub readonly shape: Shape, pub readonly pose: Pose, pub readonly state: State }
  // He can't stay in one piece by leaving drops behind.
  claim @shape.drops.size == anatomy.drop_count
  claim if @state is :soft(velocities) { velocities.size == anatomy.drop_count }

// He sits facing right, with the back of his seat at `corner`.
pub fn Pupil.seated(corner: Vector) -> Pupil {
  claim not result.is_soft() and result.form() == :boy
  claim identical(result.shape.drops, anatomy.seated_drops(corner))

  drops = anatomy.seated_drops(corner)
  Pupil {
    shape: Shape.joining(drops) else panic("the sitting pupil is drawn in one piece"),
    pose: Pose.of_drops(drops),
    state: :rigid(Motion {}, :boy),
  }
}

// Where his drops are in the room.
pub fn Pupil.drops(self) -> List<Vector> { @pose.place(@shape.drops) }

pub fn Pupil.center(self) -> Vector { @pose.position }

pub fn Pupil.is_soft(self) -> Bool { @state is :soft(_) }

// What he is, or what he'd be if he stiffened now.
pub fn Pupil.form(self) -> Form {
  match @state {
    :soft(_) => Form.of_drops(@drops())
    :rigid(_, frozen) => frozen
  }
}

pub fn Pupil.stiffen(edit self) {
  claim not @is_soft()
  claim identical(@shape, old @shape) and identical(@drops(), old @drops())
  claim @form() == old @form()

  :soft(velocities) = @state else return
  @state = :rigid(Motion.of_drops(@drops(), velocities), @form())
}

pub fn Pupil.soften(edit self) {
  claim @is_soft()
  claim identical(@shape, old @shape) and identical(@drops(), old @drops())

  :rigid(motion, _) = @state else return
  @state = :soft(@drops().map(drop => motion.at(drop - @center())))
}

// Moves him on by one tick.
pub fn Pupil.advance(edit self, lean: Lean, solids: [Solid], bowl: Bounds? = none) {
  claim @is_soft() == old @is_soft()
  claim @is_soft() or (identical(@shape, old @shape) and @form() == old @form())
  claim @has_flowed_from(old @drops())

  drops = @drops()
  match @state {
    :soft(velocities) => @flow_to(flow.flowed(drops, velocities, @shape.holds, lean, solids, bowl))
    :rigid(motion, frozen) => {
      next = motion.next(drops, frozen, lean, solids)
      @pose = @pose.after(next)
      @state = :rigid(next, frozen)
    }
  }
}

// The liquid only proposes where he goes. If that would tear him, he stops for a tick instead.
fn Pupil.flow_to(edit self, proposed: [Vector]) {
  require proposed.size == anatomy.drop_count

  claim @is_soft() and @has_flowed_from(old @drops())

  drops = @drops()
  if Shape.joining(proposed) is some(whole) {
    @shape = whole
    @pose = Pose.of_drops(proposed)
    @state = :soft(List.filled_by(drops.size, index => (proposed[index] - drops[index]) / tick))
  } else {
    @state = :soft(List.filled(drops.size, zero))
  }
}

// The teacher goes by his velocities, so they mustn't be made up. Each is how far that drop really
// went in the last tick, which is nowhere if the flow was refused.
pub spec fn Pupil.has_flowed_from(self, before: [Vector]) -> Bool {
  :soft(velocities) = @state else return true
  if before.size != velocities.size { return false }
  is_still = identical(@drops(), before) and every velocity in velocities { velocity == zero }
  is_still or every index, velocity in velocities {
    identical(velocity, (@shape.drops[index] - before[index]) / tick)
  }
}
