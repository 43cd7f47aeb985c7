import ./teacher { Look, Spell, Teacher }

const oozing: Controls = Controls { lean: :right, is_softening: true }

fn bare_room(look: Look?) -> Room {
  Room { title: "", teacher: Teacher { x: 800.0, routine: [Spell { seconds: 1, look }] } }
}

const unwatched: Room = bare_room(none)
const watched: Room = bare_room(Look { from: -180.0, to: 180.0 })

fn hold(edit lesson: Lesson, controls: Controls, ticks: Int) {
  for _ in 0..ticks { lesson.advance(controls) }
}

test "nothing happens until the player moves" {
  var lesson = Lesson(watched)
  hold(edit lesson, Controls {}, 100)
  expect lesson == Lesson(watched)
}

test "three notices send him back to his desk, with the room reset" {
  var lesson = Lesson(watched)
  hold(edit lesson, oozing, 470)
  expect lesson.attention.notices == 2 and lesson.phase == :playing
  hold(edit lesson, oozing, 30)
  expect lesson.attention.notices == 3 and lesson.phase is :caught(_)
  hold(edit lesson, Controls {}, 240)
  expect lesson == Lesson(watched)
}

test "the door ends the lesson, and stops the clock" {
  var lesson = Lesson(unwatched)
  hold(edit lesson, oozing, 2400)
  expect lesson.phase == :escaped and lesson.attention.notices == 0
  expect 1470.0 <= lesson.pupil.center().x < 1475.0 and lesson.ticks < 2400
}

test "the gallery has the shape that he sat in, and then each one that he froze in" {
  var lesson = Lesson(unwatched)
  var expected: List<List<Vector>> = [lesson.pupil.drops()]
  for _ in 0..3 {
    hold(edit lesson, oozing, 30)
    expected.push(lesson.pupil.drops())
    hold(edit lesson, Controls { lean: :right }, 20)
  }

  expect lesson.gallery.map(exhibit => exhibit.drops) == expected
  expect lesson.gallery.map(exhibit => exhibit.ticks) == [0, 30, 80, 130]
}
