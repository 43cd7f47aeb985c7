import random
import ./lesson { Lesson }
import ./playing { become, go_rigid, hold, oozing }
import ./samples { floor, unsupervised }
import ./timetable { circles, final_exam, projectiles }

data Corner { boy: Pupil, bin: Basket }

fn Corner.run(edit self, lean: Lean, ticks: Int) {
  for _ in 0..ticks {
    @bin.advance(@boy, lean)
    (solids, bowl) = (@bin.solids(@boy) + [floor], @bin.bowl(@boy))
    @boy.advance(lean, solids, bowl: bowl)
  }
}

fn settled() -> Corner {
  var corner = Corner { boy: Pupil.seated(xy(-200.0, -64.0)), bin: Basket { foot: xy(0.0, 0.0) } }
  corner.boy.soften()
  corner.run(:right, 840)
  corner
}

test "he climbs in and settles into a roller, however long he leans" {
  corner = settled()
  expect corner.boy.form() == :roller and corner.boy.center().x.abs() < 2.0
  expect corner.bin.fallen == :upright
}

test "it tips the way that a rigid boy leans, and stands up again once he has gone" {
  var corner = settled()
  corner.boy.stiffen()
  corner.run(:upright, 60)
  expect corner.bin.fallen == :upright

  lean = each(Lean.left, Lean.right)
  corner.run(lean, 120)
  expect corner.bin.fallen == lean and corner.boy.center().x * lean.sign > 130.0
  corner.run(lean, 240)
  expect corner.bin.fallen == :upright and corner.bin.tilt == 0.0
}

test "it doesn't stand up through him" {
  var corner = settled()
  corner.boy.stiffen()
  corner.run(:right, 1)
  corner.boy.soften()
  corner.run(:upright, 600)
  expect corner.bin.fallen == :right
}

test "he settles into a roller though he paused on the way to the basket" {
  var now = Lesson(unsupervised(projectiles))
  hold(edit now, oozing(:right), 60)
  hold(edit now, oozing(:upright), 60)
  hold(edit now, oozing(:right), 1500)
  expect now.pupil.form() == :roller
}

// How he dithers on the way decides how his drops are packed, so no two of these balls are alike.
test "however he gets into a wastebasket, he becomes a roller, stays one and clears the ramp" {
  set_time_limit(120s)
  (classroom, past_ramp) = each((circles, 1300.0), (projectiles, 1350.0), (final_exam, 890.0))
  var now = Lesson(unsupervised(classroom)), dice = random.new(each(0..48))
  for _ in 0..4 {
    hold(edit now, oozing(Lean.all[dice.below(3)]), dice.below(150))
  }

  become(edit now, :roller, :right)

  // This is about as soon as a player could let go.
  hold(edit now, oozing(:right), 24)
  var hasty = copy now
  go_rigid(edit hasty, :right, later => later.pupil.center().x > past_ramp)
  for _ in 0..240 {
    expect now.pupil.form() == :roller
    now.advance(oozing(:right))
  }

  go_rigid(edit now, :right, later => later.pupil.center().x > past_ramp)
}
