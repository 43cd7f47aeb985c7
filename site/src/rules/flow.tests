import ./plane { Bounds, distance }
import ./samples { crate, cube, floor }
import ./shape { Shape }
import ./solid { bar, block }

// Lets the drops flow, and fails the test if they ever part or sink into a solid.
fn poured(start: [Vector], lean: Lean, solids: [Solid], ticks: Int) -> List<Vector> {
  var drops: List<Vector> = start
  var velocities = List.filled(drops.size, zero)
  for _ in 0..ticks {
    whole = Shape.joining(drops) else panic("he came apart")
    next = flowed(drops, velocities, whole.holds, lean, solids)
    expect next.all(drop => solids.all(obstacle => obstacle.gap_to(drop).distance > 6.0))
    velocities = List.filled_by(drops.size, index => (next[index] - drops[index]) / tick)
    drops = next
  }

  drops
}

test "left alone, he slumps into a puddle where he was, and lies still" {
  puddle = poured(cube(), :upright, [floor], 480)
  expect 25.0 < Bounds.around(puddle).height() < 45.0 and mean(puddle).x.abs() < 5.0
  later = poured(puddle, :upright, [floor], 60)
  for index, drop in puddle { expect distance(drop, later[index]) < 5.0 }
}

test "he oozes the way that he leans" {
  expect mean(poured(cube(), :right, [floor], 240)).x > 150.0
  expect mean(poured(cube(), :left, [floor], 240)).x < -150.0
}

test "he squeezes through a gap that's a third of his height" {
  lintel = block(Bounds { left: 80.0, top: -300.0, right: 180.0, bottom: -30.0 })
  expect Bounds.around(poured(cube(), :right, [floor, lintel], 720)).left > 180.0
}

test "he climbs a rough block, and piles up against a smooth one" {
  smooth = crate(80.0, 160.0, 130.0)
  expect Bounds.around(poured(cube(), :right, [floor, smooth], 600)).right < 80.0
  expect Bounds.around(poured(cube(), :right, [floor, smooth.roughened()], 1200)).left > 160.0
}

test "dropped on a post from a height, he hangs down both sides in one piece" {
  post = bar(zero, xy(0.0, -200.0), 9.0).roughened()
  draped = poured(cube().map(drop => drop - xy(0.0, 500.0)), :upright, [floor, post], 360)
  expect draped.count(drop => drop.x < 0.0) > 20 and draped.count(drop => drop.x > 0.0) > 20
}
