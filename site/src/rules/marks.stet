// The marks that an escape earns.
import json { Json }
import ./clock { ticks_a_second }
import ./lesson { Lesson }

// Each notice is a fault, and so is taking longer than the room's par.
pub data Mark { faults: Int where 0 <= it <= 4, ticks: Size }
Mark is Json

pub fn Mark.earned_by(escape: Lesson) -> Mark {
  is_late = escape.ticks > escape.room.par_seconds * ticks_a_second
  Mark { faults: escape.attention.notices + (if is_late { 1 } else { 0 }), ticks: escape.ticks }
}

pub fn Mark.grade(self) -> Str { ["A+", "A", "B", "C", "D"][@faults] }

// The best mark in each room, by the room's title.
pub data Report { best: Map<Text, Mark> = Map() }
Report is Json

pub fn Report.record(edit self, title: Str, mark: Mark) {
  claim @best.get(title) is some(kept) and kept.faults <= mark.faults

  // No room's grade is ever lost, or gets worse.
  claim every room, before in old @best {
    @best.get(room) is some(kept) and kept.faults <= before.faults
  }

  if @best.get(title) is some(best) and (best.faults, best.ticks) <= (mark.faults, mark.ticks) {
    return
  }

  @best[title] = mark
}

test "a better grade beats a quicker time, which breaks a tie" {
  var report = Report {}
  for (faults, ticks) in [(2, 100), (1, 900), (1, 700), (1, 800), (3, 50)] {
    report.record("Circles", Mark { faults, ticks })
  }

  expect report.best.get("Circles") == Mark { faults: 1, ticks: 700 }
}
