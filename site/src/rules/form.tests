// Each # is a drop, on a grid of 11. The top row is `height` off the floor.
fn named(picture: Str, height: F64 = 180.0) -> Form {
  var drops = List<Vector>()
  for row, line in picture.lines() {
    for column in 0..line.size {
      if line[column] == '#' { drops.push(xy(F64(column) * 11.0, F64(row) * 11.0 - height)) }
    }
  }

  Form.of_drops(drops)
}

test "a disc is a roller, and a square isn't" {
  expect named("""
    ..####..
    .######.
    ########
    ########
    ########
    ########
    .######.
    ..####..
    """)
    == :roller
  expect named("########\n".repeat(8)) == :lump
}

test "a hook has to hang down on both sides" {
  expect named("#######\n".repeat(2) + "##...##\n".repeat(4) + ".....##\n".repeat(8)) == :hook
  expect named("#######\n".repeat(2) + ".....##\n".repeat(15)) == :squiggle
}

test "a hook's crook has to be over 130 off the floor" {
  // Its highest crook is 17 below its top.
  arch = "#######\n".repeat(2) + "##...##\n".repeat(10)
  expect named(arch, height: 148.0) == :hook and named(arch, height: 147.0) == :lump
}

test "a cup isn't a hook" {
  expect named("##...##\n".repeat(9) + "#######\n".repeat(2)) == :lump
}

test "a wedge may point either way" {
  rows = List.filled_by(7, row => "#".repeat(row * 2 + 1))
  expect named(rows.join("\n")) == :wedge
  expect named(rows.map(row => row.pad_start(13)).join("\n")) == :wedge
}

test "a heap and an L aren't wedges" {
  heap = List.filled_by(7, row => " ".repeat(6 - row) + "#".repeat(row * 2 + 1))
  expect named(heap.join("\n")) == :lump
  expect named("##\n".repeat(8) + "############\n".repeat(2)) == :lump
}

test "anything flat is a puddle" { expect named("################\n".repeat(4)) == :puddle }
