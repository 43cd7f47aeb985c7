import ./playing { is_out, mark, melt, played, rest, roll, until_out }
import ./room { Room }
import ./samples { bare_room, supervised, watching }
import ./teacher { Spell }
import ./timetable { circles, long_division }

// She watches the whole room for the first few seconds, and then writes until he has gone.
fn escape_from(watched_seconds: Int, par_seconds: Int) -> Lesson {
  var routine: List<Spell> = [Spell { seconds: 60 }]
  if watched_seconds > 0 { routine.insert(0, watching(watched_seconds)) }
  classroom = supervised(Room { ..bare_room, par_seconds }, routine)
  now = played(Lesson(classroom), [melt(:right, until_out)])
  expect is_out(now)
  now
}

test "each notice costs a grade, and so does being late" {
  (watched_seconds, notices, on_time, late) =
    each((0, 0, "A+", "A"), (1, 1, "A", "B"), (3, 2, "B", "C"))
  escape = escape_from(watched_seconds, 30)
  expect escape.attention.notices == notices and Mark.earned_by(escape).grade() == on_time
  expect Mark.earned_by(escape_from(watched_seconds, 5)).grade() == late
}

test "two notices and a late finish earn the worst mark" {
  now = played(Lesson(long_division), [roll(:right, 1), rest(1559), melt(:right, until_out)])
  expect now.ticks == 3288 and now.attention.notices == 2 and mark(now) == "C in 27.4 s"
}

test "he's on time at par exactly, and late one tick after it" {
  (pause, ticks, earned) = each((299, 1440, "A+ in 12.0 s"), (300, 1441, "A in 12.1 s"))
  now = played(Lesson(circles), [melt(:right, 800), rest(pause), roll(:right, until_out)])
  expect now.ticks == ticks and mark(now) == earned
}

expect [0, 1, 2, 3, 4].map(faults => Mark { faults, ticks: 0 }.grade()).join(" ") == "A+ A B C D"

test "a better grade beats a quicker time, which breaks a tie" {
  var report = Report {}
  for (faults, ticks) in [(2, 100), (1, 900), (1, 700), (1, 800), (3, 50)] {
    report.record("Circles", Mark { faults, ticks })
  }

  expect report.best.get("Circles") == Mark { faults: 1, ticks: 700 }
}
