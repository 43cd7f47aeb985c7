import ./lesson { Controls }
import ./room { Room }
import ./samples { distant_star }
import ./teacher { Look, Spell, Teacher }

// She watches the whole room for the first few seconds, and then writes until he has gone.
fn escape_from(watched_seconds: Int, par_seconds: Int) -> Lesson {
  var routine: List<Spell> = [Spell { seconds: 60 }]
  if watched_seconds > 0 {
    routine.insert(0, Spell { seconds: watched_seconds, look: Look { from: -180.0, to: 180.0 } })
  }

  var now = Lesson(Room {
    title: "",
    teacher: Teacher { x: 800.0, routine },
    star: distant_star,
    par_seconds,
  })

  for _ in 0..2400 { now.advance(Controls { lean: :right, is_softening: true }) }
  expect now.phase == :escaped
  now
}

test "each notice costs a grade, and so does being late" {
  (watched_seconds, notices, on_time, late) =
    each((0, 0, "A+", "A"), (1, 1, "A", "B"), (3, 2, "B", "C"))
  escape = escape_from(watched_seconds, 30)
  expect escape.attention.notices == notices and Mark.earned_by(escape).grade() == on_time
  expect Mark.earned_by(escape_from(watched_seconds, 5)).grade() == late
}

expect [0, 1, 2, 3, 4].map(faults => Mark { faults, ticks: 0 }.grade()).join(" ") == "A+ A B C D"

test "a better grade beats a quicker time, which breaks a tie" {
  var report = Report {}
  for (faults, ticks) in [(2, 100), (1, 900), (1, 700), (1, 800), (3, 50)] {
    report.record("Circles", Mark { faults, ticks })
  }

  expect report.best.get("Circles") == Mark { faults: 1, ticks: 700 }
}
