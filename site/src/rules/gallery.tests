// Which of his shapes a lesson keeps for the gallery.
import random
import ./form { Form }
import ./lesson { Controls, Exhibit, Lesson }
import ./plane { Vector }
import ./playing { become_wedge, go_rigid, hold, is_out, lift, oozing, shown }
import ./samples { bare_room, unsupervised }
import ./timetable { circles, long_division, triangles }

// He's a rigid wedge, and is about to reach the chart.
fn near_chart(take now: Lesson) -> Lesson {
  become_wedge(edit now, 636.0)
  go_rigid(edit now, :right, later => later.pupil.center().x > 1080.0)
  expect lift(now) == 0.0
  now
}

test "the gallery has the shape that he sat in, and then each one that he held for a second" {
  var lesson = Lesson(bare_room)
  var expected: List<List<Vector>> = [lesson.pupil.drops()]
  for _ in 0..3 {
    hold(edit lesson, oozing(:right), 30)
    expected.push(lesson.pupil.drops())
    hold(edit lesson, Controls { lean: :right }, 130)
  }

  expect lesson.gallery.map(exhibit => exhibit.drops) == expected
  expect lesson.gallery.map(exhibit => exhibit.ticks) == [0, 30, 190, 350]
}

test "short freezes don't add up to a place in the gallery" {
  var now = Lesson(circles)
  for _ in 0..4 {
    hold(edit now, oozing(:right), 30)
    hold(edit now, Controls { lean: :right }, 30)
  }

  hold(edit now, oozing(:right), 800)
  go_rigid(edit now, :right, is_out)
  expect shown(now) == [(:boy, 0), (:roller, 1040)]
}

test "a shape that's held for 120 ticks is in the gallery, and one that's held for 119 isn't" {
  held = each(119, 120)
  var now = Lesson(circles)
  hold(edit now, oozing(:right), 120)
  hold(edit now, Controls {}, held)
  hold(edit now, oozing(:right), 800)
  go_rigid(edit now, :right, is_out)
  if held == 119 {
    expect shown(now) == [(:boy, 0), (:roller, 1039)]
  } else {
    expect shown(now) == [(:boy, 0), (:squiggle, 120), (:roller, 1040)]
  }
}

test "the shape that he leaves in is in the gallery, unless he oozes out" {
  var now = Lesson(long_division)
  hold(edit now, oozing(:right), 1725)
  var runny = copy now
  go_rigid(edit now, :right, is_out)
  expect now.ticks < 1725 + 120 and shown(now) == [(:boy, 0), (:puddle, 1725)]
  hold(edit runny, oozing(:right), 120)
  expect is_out(runny) and shown(runny) == [(:boy, 0)]
}

test "a wedge that prises the chart is in the gallery, though it's held for under a second" {
  var now = near_chart(Lesson(triangles))
  expected = shown(now) + [(Form.wedge, now.ticks + 1)]
  hold(edit now, oozing(:right), 1)
  hold(edit now, Controls { lean: :right }, 100)
  hold(edit now, oozing(:right), 1200)
  expect is_out(now) and shown(now) == expected
}

test "being rigid while the spring rolls the chart up earns no place in the gallery" {
  var now = near_chart(Lesson(triangles))
  go_rigid(edit now, :right, later => lift(later) > 40.0)
  before = shown(now)
  hold(edit now, oozing(:right), 1)
  hold(edit now, Controls { lean: :right }, 100)
  expect now.pupil.form() == :wedge and lift(now) == 470.0 and shown(now) == before
}

// This model keeps every freeze, and judges each one afterward by what happened during it.
test "however he's played from the chart to the door, the gallery has just the shapes he used" {
  set_time_limit(120s)
  var now = near_chart(Lesson(unsupervised(triangles))), dice = random.new(each(0..24))
  var expected = copy now.gallery
  while not is_out(now) {
    hold(edit now, oozing(:right), 1 + dice.below(if lift(now) < 470.0 { 2 } else { 60 }))
    if is_out(now) { break }
    frozen = Exhibit { drops: now.pupil.drops(), form: now.pupil.form(), ticks: now.ticks }
    (lift_before, ticks) = (lift(now), [1, 9, 30, 60, 119, 120, 121][dice.below(7)])
    hold(edit now, Controls { lean: if dice.chance(0.8) { :right } else { :upright } }, ticks)
    has_prised = lift_before <= 40.0 and lift(now) > lift_before
    if ticks >= 120 or has_prised or is_out(now) { expected.push(frozen) }
    expect now.ticks < 90 * 120
  }

  expect now.gallery == expected
}
