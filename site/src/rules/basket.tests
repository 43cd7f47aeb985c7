import ./samples { floor }

data Corner { boy: Pupil, bin: Basket }

fn Corner.run(edit self, lean: Lean, ticks: Int) {
  for _ in 0..ticks {
    @bin.advance(@boy, lean)
    (solids, bowl) = (@bin.solids(@boy) + [floor], @bin.bowl(@boy))
    @boy.advance(lean, solids, bowl: bowl)
  }
}

fn settled() -> Corner {
  var corner = Corner { boy: Pupil.seated(xy(-200.0, -64.0)), bin: Basket { foot: xy(0.0, 0.0) } }
  corner.boy.soften()
  corner.run(:right, 840)
  corner
}

test "he climbs in and settles into a roller, however long he leans" {
  corner = settled()
  expect corner.boy.form() == :roller and corner.boy.center().x.abs() < 2.0
  expect corner.bin.fallen == :upright
}

test "it tips the way that a rigid boy leans, and stands up again once he has gone" {
  var corner = settled()
  corner.boy.stiffen()
  corner.run(:upright, 60)
  expect corner.bin.fallen == :upright

  lean = each(Lean.left, Lean.right)
  corner.run(lean, 120)
  expect corner.bin.fallen == lean and corner.boy.center().x * lean.sign > 130.0
  corner.run(lean, 240)
  expect corner.bin.fallen == :upright and corner.bin.tilt == 0.0
}

test "it doesn't stand up through him" {
  var corner = settled()
  corner.boy.stiffen()
  corner.run(:right, 1)
  corner.boy.soften()
  corner.run(:upright, 600)
  expect corner.bin.fallen == :right
}
