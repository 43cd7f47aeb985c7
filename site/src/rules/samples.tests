// Things that the rules' tests share.
import math { tau }
import ./plane { Bounds, Vector, heading, xy }
import ./room { Room }
import ./solid { Solid, block }
import ./star { Star }
import ./teacher { Look, Spell, Teacher }

pub const floor: Solid = block(Bounds { left: -5000.0, top: 0.0, right: 5000.0, bottom: 200.0 })

// A block that stands on the floor.
pub fn crate(left: F64, right: F64, height: F64) -> Solid {
  block(Bounds { left, top: -height, right, bottom: 20.0 })
}

// A square of 64 drops, standing on the floor at x = 0.
pub fn cube() -> List<Vector> {
  List.filled_by(64, index => {
    (row, column) = (index / 8, index % 8)
    xy(F64(column * 12 + row % 2 * 6 - 45), -8.0 - F64(row) * 10.4)
  })
}

// A disc of 61 drops, in rings.
pub fn ball(center: Vector) -> List<Vector> {
  var drops: List<Vector> = [center]
  for ring in 1..=4 {
    for step in 0..ring * 6 {
      drops.push(center + heading(tau * F64(step) / F64(ring * 6)) * F64(ring * 10))
    }
  }

  drops
}

// Nothing can take it, since it's over the ceiling.
pub const distant_star: Star = Star { wants: :hook, place: xy(800.0, -900.0) }

const absent_teacher: Teacher = Teacher { x: 0.0, routine: [] }

// It has only his own chair and desk.
pub const bare_room: Room = Room { title: "", teacher: absent_teacher, star: distant_star }

pub fn unsupervised(classroom: Room) -> Room { Room { ..classroom, teacher: absent_teacher } }

// She stands in the middle of the room.
pub fn supervised(classroom: Room, routine: List<Spell>) -> Room {
  Room { ..classroom, teacher: Teacher { x: 800.0, routine } }
}

// She looks in every direction at once.
pub fn watching(seconds: Int) -> Spell { Spell { seconds, look: Look { from: -180.0, to: 180.0 } } }

pub fn always_watched(classroom: Room) -> Room { supervised(classroom, [watching(60)]) }
