import ./plane { xy }

fn row(xs: [F64]) -> List<Vector> { xs.map(x => xy(x, 0.0)) }

test "a chain of drops is one piece, in whatever order they're listed" {
  expect Shape.joining(row([0.0, 66.0, 22.0, 44.0])) is not none
}

test "two clusters aren't one piece, though every drop has a neighbor" {
  expect Shape.joining(row([0.0, 10.0, 32.5, 40.0])) is none
}

test "a drop that's nowhere isn't joined to anything" {
  expect Shape.joining(row([0.0, F64.nan()])) is none
}

type Cell = Int where 0 <= it <= 4

test "drops make a shape just when a flood from the first reaches them all" (
  cells: [(Cell, Cell)],
) {
  // On a grid of 15, a cell reaches the eight around it and no others.
  var wet = List<(Cell, Cell)>()
  if cells.first() is some(first) { wet.push(first) }
  for _ in cells {
    wet = cells.filter(
      cell => wet.any(w => (w.0 - cell.0).abs() <= 1 and (w.1 - cell.1).abs() <= 1)
    )
  }

  drops = cells.map(cell => xy(F64(cell.0), F64(cell.1)) * 15.0)
  expect (Shape.joining(drops) is not none) == (wet.size == cells.size)
}
