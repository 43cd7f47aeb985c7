import ./playing { is_out, melt, played, until_out }
import ./room { Room }
import ./samples { bare_room, supervised, watching }
import ./teacher { Spell }

// She watches the whole room for the first few seconds, and then writes until he has gone.
fn escape_from(watched_seconds: Int, par_seconds: Int) -> Lesson {
  var routine: List<Spell> = [Spell { seconds: 60 }]
  if watched_seconds > 0 { routine.insert(0, watching(watched_seconds)) }
  classroom = supervised(Room { ..bare_room, par_seconds }, routine)
  now = played(Lesson(classroom), [melt(:right, until_out)])
  expect is_out(now)
  now
}

test "each notice costs a grade, and so does being late" {
  (watched_seconds, notices, on_time, late) =
    each((0, 0, "A+", "A"), (1, 1, "A", "B"), (3, 2, "B", "C"))
  escape = escape_from(watched_seconds, 30)
  expect escape.attention.notices == notices and Mark.earned_by(escape).grade() == on_time
  expect Mark.earned_by(escape_from(watched_seconds, 5)).grade() == late
}

expect [0, 1, 2, 3, 4].map(faults => Mark { faults, ticks: 0 }.grade()).join(" ") == "A+ A B C D"

test "a better grade beats a quicker time, which breaks a tie" {
  var report = Report {}
  for (faults, ticks) in [(2, 100), (1, 900), (1, 700), (1, 800), (3, 50)] {
    report.record("Circles", Mark { faults, ticks })
  }

  expect report.best.get("Circles") == Mark { faults: 1, ticks: 700 }
}
