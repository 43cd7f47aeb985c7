import ./chart { Chart }
import ./timetable { rooms }

// The cupboard's top left corner casts a shadow that ends on the floor at x = -600.
const leftward: View = View {
  eye: xy(0.0, -300.0),
  from: -90.0,
  to: -10.0,
  screens: [Bounds { left: -300.0, top: -150.0, right: -200.0, bottom: 0.0 }],
}

test "she sees in front of her, and not behind, above or at her feet" {
  expect leftward.sees(xy(-100.0, -10.0))
  expect not leftward.sees(xy(100.0, -10.0))
  expect not leftward.sees(xy(-100.0, -310.0))
  expect not leftward.sees(xy(-40.0, -10.0))
}

test "furniture hides just what's in its shadow" {
  expect not leftward.sees(xy(-590.0, 0.0))
  expect leftward.sees(xy(-610.0, 0.0))
  expect leftward.sees(xy(-400.0, -110.0))
  expect leftward.sees(xy(-400.0, -300.0))
}

test "a bearing is measured from straight down, and both of hers are in view" {
  narrow = View { ..leftward, from: 0.0, to: 45.0, screens: [] }
  expect narrow.sees(xy(0.0, 0.0)) and not narrow.sees(xy(-0.1, 0.0))
  expect narrow.sees(xy(300.0, 0.0)) and not narrow.sees(xy(300.1, 0.0))
}

test "a screen hides what's straight below or level with her, if it's in the way" {
  shelf = Bounds { left: -50.0, top: -200.0, right: 50.0, bottom: -190.0 }
  post = Bounds { left: 100.0, top: -400.0, right: 110.0, bottom: 0.0 }
  all_round = View { ..leftward, from: -180.0, to: 180.0, screens: [shelf, post] }
  expect all_round.sees(xy(0.0, -210.0)) and not all_round.sees(xy(0.0, -180.0))
  expect all_round.sees(xy(90.0, -300.0)) and not all_round.sees(xy(120.0, -300.0))
  expect all_round.sees(xy(0.0, -500.0)) and all_round.sees(xy(-120.0, -300.0))
}

fn encloses(corners: [Vector], point: Vector) -> Bool {
  var is_inside = false
  for index, a in corners {
    b = corners[(index + 1) % corners.size]
    if (a.y > point.y) == (b.y > point.y) { continue }
    if point.x < a.x + (b.x - a.x) * (point.y - a.y) / (b.y - a.y) { is_inside = not is_inside }
  }

  is_inside
}

test "the outline that's drawn holds exactly the points that she sees" {
  corners = leftward.outline()
  for column in -80..20 {
    for row in 0..40 {
      point = xy(F64(column) * 10.0 + 1.3, F64(row) * -10.0 - 2.1)
      expect encloses(corners, point) == leftward.sees(point)
    }
  }
}

test "and it does in every room, all through her routine, with the chart down or up" {
  classroom = rooms[each(0..rooms.size)]
  var screens = classroom.screens()
  if classroom.props.chart is some(sheet) {
    screens.push(Chart { ..sheet, lift: each(0.0, 200.0, 470.0) }.bounds())
  }

  for second in 0..classroom.teacher.routine.sum(spell => spell.seconds) {
    gaze = classroom.teacher.view(second * 120 + 60, screens) else continue
    corners = gaze.outline()
    for column in 0..80 {
      for row in 0..31 {
        point = xy(F64(column) * 20.0 + 1.3, F64(row) * -20.0 - 2.1)
        expect encloses(corners, point) == gaze.sees(point)
      }
    }
  }
}
