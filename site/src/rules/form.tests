import random
import ./lean { Lean }
import ./lesson { Lesson }
import ./playing { hold, oozing }
import ./samples { unsupervised }
import ./timetable { long_division, parabolas, rooms }

// Each # is a drop, on a grid of 11. The top row is `height` off the floor.
fn named(picture: Str, height: F64 = 180.0) -> Form {
  var drops = List<Vector>()
  for row, line in picture.lines() {
    for column in 0..line.size {
      if line[column] == '#' { drops.push(xy(F64(column) * 11.0, F64(row) * 11.0 - height)) }
    }
  }

  Form.of_drops(drops)
}

fn is_over_a_chair_back(now: Lesson) -> Bool {
  backs = now.room.pieces().filter(piece => piece.kind == :chair).map(seat => seat.back_top())
  now.pupil.drops().any(drop => backs.any(top => (drop.x - top.x).abs() < 20.0 and drop.y < top.y))
}

test "a disc is a roller, and a square isn't" {
  expect named("""
    ..####..
    .######.
    ########
    ########
    ########
    ########
    .######.
    ..####..
    """)
    == :roller
  expect named("########\n".repeat(8)) == :lump
}

test "a hook has to hang down on both sides" {
  expect named("#######\n".repeat(2) + "##...##\n".repeat(4) + ".....##\n".repeat(8)) == :hook
  expect named("#######\n".repeat(2) + ".....##\n".repeat(15)) == :squiggle
}

test "a hook's crook has to be over 130 off the floor" {
  // Its highest crook is 17 below its top.
  arch = "#######\n".repeat(2) + "##...##\n".repeat(10)
  expect named(arch, height: 148.0) == :hook and named(arch, height: 147.0) == :lump
}

test "a cup isn't a hook" {
  expect named("##...##\n".repeat(9) + "#######\n".repeat(2)) == :lump
}

test "a wedge may point either way" {
  rows = List.filled_by(7, row => "#".repeat(row * 2 + 1))
  expect named(rows.join("\n")) == :wedge
  expect named(rows.map(row => row.pad_start(13)).join("\n")) == :wedge
}

test "a heap and an L aren't wedges" {
  heap = List.filled_by(7, row => " ".repeat(6 - row) + "#".repeat(row * 2 + 1))
  expect named(heap.join("\n")) == :lump
  expect named("##\n".repeat(8) + "############\n".repeat(2)) == :lump
}

test "anything flat is a puddle" { expect named("################\n".repeat(4)) == :puddle }

test "a heap at the foot of a chair, or past the books, isn't a hook" {
  (classroom, rightward, leftward) =
    each((parabolas, 430, 70), (long_division, 1531, 0), (long_division, 1567, 0))
  var now = Lesson(classroom)
  hold(edit now, oozing(:right), rightward)
  hold(edit now, oozing(:left), leftward)
  expect now.pupil.form() != :hook
}

test "however he sloshes about on the floor, he's a hook only when he's over a chair back too" {
  set_time_limit(120s)
  var now = Lesson(unsupervised(rooms[each(0..rooms.size)])), dice = random.new(each(0..6))
  for _ in 0..30 {
    lean = [Lean.left, Lean.upright, Lean.right, Lean.right, Lean.right][dice.below(5)]
    for _ in 0..dice.below(200) {
      now.advance(oozing(lean))
      is_on_floor = Bounds.around(now.pupil.drops()).bottom > -10.0
      if is_on_floor and now.pupil.form() == :hook { expect is_over_a_chair_back(now) }
    }
  }
}

test "he's a hook for as long as he's draped over a chair back, even with his feet on the floor" {
  var now = Lesson(parabolas)
  hold(edit now, oozing(:right), 500)
  for _ in 500..720 {
    now.advance(oozing(:right))
    expect now.pupil.form() == :hook
  }

  expect Bounds.around(now.pupil.drops()).bottom > -10.0
}
