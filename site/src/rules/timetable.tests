// Plays each room as a careful player would, using only what the page shows, and then checks how
// the rooms are laid out.
import ./lean { Lean }
import ./lesson { Controls, Lesson }
import ./marks { Mark }
import ./plane { Bounds }
import ./playing {
  answer_two_questions, become, become_wedge, go_rigid, hold, is_out, ooze, oozing, step,
}
import ./samples { unsupervised }

// He has followed the advice, which takes no star.
fn expect_full_marks(now: Lesson) {
  expect is_out(now) and now.attention.notices == 0 and now.star == :in_place
  expect now.ticks <= now.room.par_seconds * 120 and Mark.earned_by(now).grade() == "A+"
}

test "Long Division can be left by oozing while her back is turned" {
  var now = Lesson(long_division)
  ooze(edit now, :right, is_out)
  expect_full_marks(now)
}

// README.md tells a new player to do this.
test "Long Division can be left by letting go half a second after each warning" {
  (to_let_go, to_carry_on) = (each(45, 60, 90), each(0, 30))
  var now = Lesson(long_division)
  while not is_out(now) {
    ooze(edit now, :right, later => later.coming_view() is not none or is_out(later))
    hold(edit now, oozing(:right), to_let_go)
    go_rigid(edit now, :upright, later => later.view() is not none or is_out(later))
    go_rigid(edit now, :upright, later => later.view() is none or is_out(later))
    hold(edit now, Controls {}, to_carry_on)
  }

  expect_full_marks(now)
}

test "Circles can be left as a roller" {
  var now = Lesson(circles)
  become(edit now, :roller, :right)
  go_rigid(edit now, :right, is_out)
  expect_full_marks(now)
}

test "Circles can't be left unnoticed by tapping the key all the way across her view" {
  var now = Lesson(circles)
  while now.attention.notices == 0 and not is_out(now) {
    step(edit now, Controls { lean: :right, is_softening: now.ticks % 72 < 36 })
  }

  expect not is_out(now)
}

test "Parabolas can be left as a hook, whenever he stiffens in the second that he's one" {
  var now = Lesson(parabolas)
  become(edit now, :hook, :right)
  until = now.ticks + each(0..=12) * 10
  ooze(edit now, :right, later => later.ticks >= until)
  lean = each(Lean.upright, Lean.right)
  go_rigid(edit now, lean, later => later.pupil.center().x > 1250.0)
  ooze(edit now, :right, is_out)
  expect_full_marks(now)
}

test "Triangles can be left as a wedge" {
  var now = Lesson(triangles)
  become_wedge(edit now, 636.0)
  go_rigid(edit now, :right, is_out)
  expect_full_marks(now)
}

test "Projectiles can be left by jumping the lockers" {
  var now = Lesson(projectiles)
  become(edit now, :roller, :right)
  until = now.ticks + each(0..8) * 15
  ooze(edit now, :right, later => later.ticks >= until)
  go_rigid(edit now, :right, is_out)
  expect_full_marks(now)
}

test "the Final Exam can be left as a roller, then a wedge and then a hook" {
  var now = Lesson(final_exam)
  answer_two_questions(edit now)
  become(edit now, :hook, :right)
  go_rigid(edit now, :upright, is_out)
  expect_full_marks(now)
}

test "if he overshoots the chair in Parabolas, he can ooze back and hang on it" {
  var now = Lesson(parabolas)
  ooze(edit now, :right, later => later.pupil.center().x > 800.0)
  become(edit now, :hook, :left)
  go_rigid(edit now, :upright, later => later.pupil.center().x > 1250.0)
}

test "if he falls short in Projectiles, he can climb back to the basket" {
  var now = Lesson(unsupervised(projectiles))
  become(edit now, :roller, :right)
  go_rigid(edit now, :right, later => later.pupil.center().x > 700.0)
  ooze(edit now, :right, later => later.pupil.drops().all(drop => drop.x > 1180.0))
  become(edit now, :roller, :left)
  go_rigid(edit now, :right, is_out)
}

test "each room has its own title, which its best mark is saved under" {
  expect rooms.map(classroom => classroom.title)
    == ["Long Division", "Circles", "Parabolas", "Triangles", "Projectiles", "Final Exam"]
}

test "in every room, she shows where she'll look for the whole second before she turns" {
  watcher = rooms[each(0..rooms.size)].teacher
  var start = 0
  for index, spell in watcher.routine + watcher.routine {
    next = watcher.routine[(index + 1) % watcher.routine.size]
    turn = start + spell.seconds * 120
    expect (watcher.view(turn, []) is none) == (next.look is none)
    for ticks in start..turn {
      expect watcher.coming_view(ticks, [])
        == if ticks < turn - 120 { none } else { watcher.view(turn, []) }
    }

    start = turn
  }
}

test "every room is small enough for what's proved of shadows, and has her eye in the open" {
  now = Lesson(rooms[each(0..rooms.size)])
  building = Bounds { left: 0.0, top: -620.0, right: 1600.0, bottom: 0.0 }
  eye = now.room.teacher.eye()
  var outlines = now.room.obstacles.map(piece => piece.bounds)
  if now.props.chart is some(sheet) { outlines.push(sheet.bounds()) }
  expect building.has(eye)
  for outline in outlines {
    expect outline.corners().all(corner => building.has(corner)) and not outline.has(eye)
    expect outline.width() > 0.0 and outline.height() > 0.0
  }
}
