// The marks that an escape earns.
import json { Json }
import ./clock { ticks_a_second }
import ./lesson { Lesson }

// Each notice is a fault, and so is taking longer than the room's par.
pub data Mark { faults: Int where 0 <= it <= 4, ticks: Size }
Mark is Json

pub fn Mark.earned_by(escape: Lesson) -> Mark {
  claim result.ticks == escape.ticks
  claim if escape.ticks <= escape.room.par_seconds * 120 {
    result.faults == escape.attention.notices
  } else {
    result.faults == escape.attention.notices + 1
  }

  // Nobody gets an A+ who was noticed or late, and nobody else is denied one.
  claim (result.grade() == "A+")
    == (escape.attention.notices == 0 and escape.ticks <= escape.room.par_seconds * 120)

  // C is the worst mark, since a third notice keeps him from the door.
  claim if escape.phase == :escaped { result.grade() != "D" }

  is_late = escape.ticks > escape.room.par_seconds * ticks_a_second
  Mark { faults: escape.attention.notices + (if is_late { 1 } else { 0 }), ticks: escape.ticks }
}

pub fn Mark.grade(self) -> Str { ["A+", "A", "B", "C", "D"][@faults] }

// The best mark in each room, by the room's title.
pub data Report { best: Map<Text, Mark> = Map() }
Report is Json

pub fn Report.record(edit self, title: Str, mark: Mark) {
  // The better grade is kept, and of two that are the same, the quicker.
  claim if old @best.get(title) is some(before) and is_no_worse(before, mark) {
    @best.get(title) == before
  } else {
    @best.get(title) == mark
  }

  // It gives no mark to any other room, and changes none.
  claim every other: Text { other == title or @best.get(other) == old @best.get(other) }

  // It follows that no room's grade is ever lost, or gets worse.
  claim every room, before in old @best {
    @best.get(room) is some(kept) and kept.faults <= before.faults
  }

  if @best.get(title) is some(best) and (best.faults, best.ticks) <= (mark.faults, mark.ticks) {
    return
  }

  @best[title] = mark
}

spec fn is_no_worse(a: Mark, b: Mark) -> Bool {
  a.faults < b.faults or (a.faults == b.faults and a.ticks <= b.ticks)
}
