import ./lean { Lean }
import ./samples { crate, floor }

data Corner { boy: Pupil, sheet: Chart = Chart { x: 300.0 } }

fn Corner.run(edit self, lean: Lean, ticks: Int) {
  for _ in 0..ticks {
    @sheet.advance(@boy)
    @boy.advance(lean, [floor, crate(-200.0, -20.0, 300.0), @sheet.solid()])
  }
}

fn melted(lean: Lean) -> Corner {
  var corner = Corner { boy: Pupil.seated(xy(0.0, -64.0)) }
  corner.boy.soften()
  corner.run(lean, 600)
  corner
}

test "the thin end of a wedge sends it up to the ceiling" {
  var corner = melted(:left)
  corner.boy.stiffen()
  corner.run(:right, 480)
  expect corner.sheet.lift == 470.0 and corner.boy.center().x > 400.0
}

test "it stops a soft boy, and the thick end of a wedge" {
  var corner = melted(:right)
  corner.boy.stiffen()
  expect corner.boy.form() == :wedge
  corner.run(:right, 240)
  expect corner.sheet.lift == 0.0 and corner.boy.drops().all(drop => drop.x < 300.0)
}

test "it stops a frozen puddle" {
  var corner = melted(:upright)
  corner.boy.stiffen()
  corner.run(:right, 1800)
  expect corner.sheet.lift == 0.0 and Bounds.around(corner.boy.drops()).right > 265.0
}
