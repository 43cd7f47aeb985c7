import ./lesson { Lesson }
import ./plane { xy }
import ./playing { go_rigid, hold, oozing }
import ./timetable { parabolas }

test "pegs are evenly spaced, and follow the line round its corners" {
  var line = PegLine { path: [xy(0.0, 0.0), xy(0.0, -200.0), xy(400.0, -200.0)] }
  expect line.pegs().map(peg => peg.center) == [xy(0.0, 0.0), xy(70.0, -200.0), xy(340.0, -200.0)]
  for _ in 0..120 { line.advance() }
  expect line.pegs().map(peg => peg.center) == [xy(0.0, -165.0), xy(235.0, -200.0)]
  expect line.pegs().map(peg => peg.velocity) == [xy(0.0, -165.0), xy(165.0, 0.0)]
}

test "a peg is solid only to a rigid boy that it's outside" {
  var boy = Pupil.seated(xy(-30.0, 40.0))
  line = PegLine { path: [xy(0.0, 0.0), xy(400.0, 0.0)] }
  expect line.solids(boy).map(peg => peg.center) == [xy(270.0, 0.0)]
  boy.soften()
  expect line.solids(boy).is_empty()
}

test "draped over a chair back he's a hook, and a peg carries him over the lockers" {
  var now = Lesson(parabolas)
  hold(edit now, oozing(:right), 540)
  go_rigid(edit now, :upright, later => later.pupil.center().x > 1200.0)
  expect now.pupil.form() == :hook
}
