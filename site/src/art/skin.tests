import math { tau }
import ../rules/plane { distance, heading, zero }
import ../rules/shape { reach }

test "one drop gets a circle that's about its size" {
  loops = loops_around([xy(100.0, -50.0)])
  expect loops.size == 1
  expect loops[0].all(point => 7.0 < distance(point, xy(100.0, -50.0)) < 9.0)
}

test "drops that are only just joined are drawn as one, at any angle" {
  for degrees in 0..360 {
    expect loops_around([zero, heading(F64(degrees).to_radians()) * reach]).size == 1
  }
}

test "drops that are apart get a loop each, and a ring gets one inside it" {
  expect loops_around([zero, xy(30.0, 0.0)]).size == 2
  expect loops_around(List.filled_by(20, step => heading(tau * F64(step) / 20.0) * 40.0)).size == 2
}
