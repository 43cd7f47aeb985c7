import ./chart { Chart }
import ./furniture { Piece, books, cart, chair, cupboard, desk, ramp_down, ramp_up }
import ./plane { xy }
import ./playing { hold, oozing }
import ./samples { always_watched, bare_room, supervised }
import ./teacher { Look, Spell }

const unwatched: Room = supervised(bare_room, [Spell { seconds: 1 }])
const watched: Room = always_watched(bare_room)

fn sees(room: Room, point: Vector) -> Bool {
  Lesson(room).view() is some(gaze) and gaze.sees(point)
}

fn watched_past(piece: Piece) -> Room { Room { ..watched, obstacles: [piece] } }

fn watched_past_chart(lift: F64) -> Room {
  Room { ..watched, props: Props { chart: Chart { x: 600.0, lift } } }
}

test "nothing happens until the player moves" {
  var lesson = Lesson(watched)
  hold(edit lesson, Controls {}, 100)
  expect lesson == Lesson(watched)
}

test "three notices send him back to his desk, with the room reset" {
  var lesson = Lesson(watched)
  hold(edit lesson, oozing(:right), 470)
  expect lesson.attention.notices == 2 and lesson.phase == :playing
  hold(edit lesson, oozing(:right), 30)
  expect lesson.attention.notices == 3 and lesson.phase is :caught(_)
  hold(edit lesson, Controls {}, 240)
  expect lesson == Lesson(watched)
}

test "books, lockers and the television block her view, and other furniture doesn't" {
  behind = xy(390.0, -60.0)
  for piece in [books(400.0, 120.0), cupboard(400.0, 96.0, 120.0), cart(400.0)] {
    expect not sees(watched_past(piece), behind)
  }

  for piece in [
    chair(400.0), desk(400.0), ramp_up(400.0, 96.0, 120.0), ramp_down(400.0, 96.0, 120.0),
  ] {
    expect sees(watched_past(piece), behind)
  }

  // She can see between the television's wheels.
  expect sees(watched_past(cart(400.0)), xy(515.0, -8.0))
}

test "he can ooze unnoticed behind the chart, but not once it's rolled up" {
  var hidden = Lesson(watched_past_chart(0.0))
  hold(edit hidden, oozing(:right), 300)
  expect hidden.attention == Attention()

  var exposed = Lesson(watched_past_chart(470.0))
  hold(edit exposed, oozing(:right), 300)
  expect exposed.attention.notices == 2
}

test "a second before she turns, the warning shows just the view that she'll have" {
  routine: List<Spell> = [
    Spell { seconds: 2 },
    Spell { seconds: 2, look: Look { from: -90.0, to: 0.0 } },
  ]
  var lesson = Lesson(supervised(watched_past(cart(400.0)), routine))
  hold(edit lesson, Controls { lean: :left }, 119)
  expect lesson.coming_view() is none
  hold(edit lesson, Controls {}, 1)
  warning = lesson.coming_view()
  hold(edit lesson, Controls {}, 119)
  expect lesson.view() is none
  hold(edit lesson, Controls {}, 1)
  expect warning is not none and lesson.view() == warning
}

test "the door ends the lesson, and stops the clock" {
  var lesson = Lesson(unwatched)
  hold(edit lesson, oozing(:right), 2400)
  expect lesson.phase == :escaped and lesson.attention.notices == 0
  expect 1470.0 <= lesson.pupil.center().x < 1475.0 and lesson.ticks < 2400
}
