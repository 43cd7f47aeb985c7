import ./plane { Bounds, distance, xy }
import ./samples { crate, floor }

fn run(edit pupil: Pupil, lean: Lean, ticks: Int) {
  for _ in 0..ticks { pupil.advance(lean, [floor, crate(-300.0, -60.0, 300.0)]) }
}

fn melted(lean: Lean, ticks: Int) -> Pupil {
  var pupil = Pupil.seated(xy(0.0, -64.0))
  pupil.soften()
  run(edit pupil, lean, ticks)
  pupil
}

test "he melts to a puddle in the open, and to a wedge in a corner" {
  expect melted(:upright, 480).form() == :puddle
  expect melted(:left, 360).form() == :wedge
}

test "frozen at any point of melting, he can still go the way that he leans" {
  var pupil = melted(each(Lean.left, Lean.upright, Lean.right), each(0, 20, 60, 120, 480))
  pupil.stiffen()
  run(edit pupil, :upright, 240)
  start = pupil.center().x
  run(edit pupil, :right, 240)
  expect pupil.center().x > start + 20.0
}

test "a wedge slides quickly, and stays the right way up" {
  var pupil = melted(:left, 360)
  pupil.stiffen()
  start = pupil.center().x
  run(edit pupil, :right, 240)
  expect 320.0 < pupil.center().x - start < 380.0 and pupil.pose.angle.abs() < 0.1
}

test "however he tumbles, his drops stay as far apart as when he stiffened" (
  melting: u8,
  first: Lean,
  second: Lean,
) {
  var pupil = melted(first, melting / 4)
  frozen = pupil.drops()
  pupil.stiffen()
  run(edit pupil, second, 90)
  moved = pupil.drops()
  for a in 0..moved.size {
    for b in 0..a {
      expect distance(moved[a], moved[b]).is_near(distance(frozen[a], frozen[b]), 1e-9)
    }
  }
}

test "a shape that has tumbled melts from where it lies" {
  var pupil = Pupil.seated(xy(0.0, -64.0))
  run(edit pupil, :right, 480)
  expect pupil.pose.angle.abs() > 0.4
  lying = pupil.drops()
  pupil.soften()
  run(edit pupil, :upright, 1)
  for index, drop in pupil.drops() { expect distance(drop, lying[index]) < 5.0 }
}

test "freezing or melting in midair doesn't break his fall" {
  var pupil = Pupil.seated(xy(0.0, -500.0))
  for round in 1..=4 {
    if pupil.is_soft() { pupil.stiffen() } else { pupil.soften() }
    run(edit pupil, :upright, 14)
    before = pupil.center().y
    run(edit pupil, :upright, 1)

    // Gravity adds 7.5 to his speed in each tick.
    expect ((pupil.center().y - before) * 120.0).is_near(F64(round * 15) * 7.5, 0.5)
  }
}

test "a flow that would tear him is refused, and he carries on afterward" {
  var pupil = melted(:right, 120)
  whole = pupil.drops()
  var torn = copy whole
  torn[5].y -= 200.0
  pupil.flow_to(torn)
  expect pupil.drops() == whole

  stopped_at = pupil.center().x
  run(edit pupil, :right, 120)
  expect pupil.center().x > stopped_at + 50.0
}
