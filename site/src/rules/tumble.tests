import ./plane { Bounds, distance }
import ./samples { ball, crate, cube, floor }
import ./solid { bar }

fn tumbled(drops: [Vector], lean: Lean, solids: [Solid], ticks: Int) -> Pose {
  outline = Form.of_drops(drops)
  var pose = Pose.of_drops(drops), motion = Motion {}
  for _ in 0..ticks {
    motion = motion.next(pose.place(drops), outline, lean, solids)
    pose = pose.after(motion)
  }

  pose
}

test "a block that's dropped comes to rest on the floor" {
  high = cube().map(drop => drop - xy(0.0, 400.0))
  pose = tumbled(high, :upright, [floor], 360)
  expect Bounds.around(pose.place(high)).bottom.is_near(-8.0, 0.5) and pose.angle.abs() < 0.01
}

test "a ball rolls far, and a slab only inches along" {
  rolled = tumbled(ball(xy(0.0, -50.0)), :right, [floor], 240)
  expect rolled.position.x > 500.0 and rolled.angle > 10.0

  slab = List.filled_by(63, index => xy(F64(index % 21 * 10 - 100), F64(-8 - index / 21 * 10)))
  inched = tumbled(slab, :left, [floor], 240)
  expect -50.0 < inched.position.x < -20.0 and inched.angle.abs() < 0.01
}

test "a wall stops a ball at full speed" {
  expect tumbled(ball(xy(0.0, -50.0)), :right, [floor, crate(900.0, 920.0, 300.0)], 600).position.x
    < 860.0
}

test "a hook hangs from a peg, and a ball falls off it" {
  peg = bar(xy(5.0, -300.0), xy(5.0, -300.0), 8.0)
  var hook = List.filled_by(5, index => xy(F64(index * 12 - 24), -320.0))
  for step in 1..12 {
    for x in [-24.0, 24.0] { hook.push(xy(x, -320.0 + F64(step * 12))) }
  }

  expect tumbled(hook, :upright, [floor, peg], 600).position.y < -240.0
  expect tumbled(ball(xy(-10.0, -360.0)), :upright, [floor, peg], 600).position.y > -60.0
}

test "drops that move as one give back their motion" {
  motion = Motion { velocity: xy(30.0, -4.0), spin: 2.0 }
  found = Motion.of_drops(cube(), cube().map(drop => motion.at(drop - mean(cube()))))

  // Each drop has a little inertia of its own, which takes a share of the spin.
  expect distance(found.velocity, motion.velocity) < 1e-9 and found.spin.is_near(2.0, 0.06)
}
