// What the teacher has to go on, worked out from the room itself. This is only for claims. It
// doesn't use `is_exposed` or `Lesson.view`, so that it can catch a slip in them.
import ./chart { Chart }
import ./furniture { Piece }
import ./lesson { Lesson }
import ./plane { Bounds, Vector }
import ./pupil { Pupil }
import ./shadow { may_hide, surely_hides }

// Some drop of him is soft, moving and where she may see it.
pub spec fn may_be_seen_oozing(now: Lesson) -> Bool {
  any index, drop in now.pupil.drops() { is_oozing(now.pupil, index) and may_see(now, drop) }
}

// The same, leaving out a drop that's on the very edge of a shadow.
pub spec fn is_plainly_oozing(now: Lesson) -> Bool {
  any index, drop in now.pupil.drops() { is_oozing(now.pupil, index) and plainly_sees(now, drop) }
}

// These two ask the same of any drop at all, whatever it's doing.
pub spec fn may_be_in_view(now: Lesson) -> Bool {
  any drop in now.pupil.drops() { may_see(now, drop) }
}

pub spec fn is_plainly_in_view(now: Lesson) -> Bool {
  any drop in now.pupil.drops() { plainly_sees(now, drop) }
}

pub spec fn is_oozing(boy: Pupil, index: Int) -> Bool {
  boy.state is :soft(velocities)
    and velocities.get(index) is some(velocity)
    and velocity.length() > 25.0
}

pub spec fn may_see(now: Lesson, point: Vector) -> Bool {
  eye = now.room.teacher.eye()
  now.room.teacher.faces(now.ticks, point)
    and not (now.props.chart is some(chart) and surely_hides(sheet_of(chart), eye, point))
    and every piece in now.room.obstacles {
      not (is_opaque(piece) and surely_hides(body_of(piece), eye, point))
    }
}

pub spec fn plainly_sees(now: Lesson, point: Vector) -> Bool {
  eye = now.room.teacher.eye()
  now.room.teacher.faces(now.ticks, point)
    and not (now.props.chart is some(chart) and may_hide(sheet_of(chart), eye, point))
    and every piece in now.room.obstacles {
      not (is_opaque(piece) and may_hide(body_of(piece), eye, point))
    }
}

spec fn is_opaque(piece: Piece) -> Bool { piece.kind is :books | :cupboard | :cart }

// She can see between the television's wheels.
spec fn body_of(piece: Piece) -> Bounds {
  if piece.kind == :cart {
    Bounds { ..piece.bounds, bottom: piece.bounds.bottom - 34.0 }
  } else {
    piece.bounds
  }
}

// The chart hangs from the ceiling.
spec fn sheet_of(hanging: Chart) -> Bounds {
  Bounds { left: hanging.x - 20.0, top: -620.0, right: hanging.x + 20.0, bottom: -hanging.lift }
}
