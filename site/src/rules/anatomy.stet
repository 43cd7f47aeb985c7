// Which drops are which part of the pupil, and where they are while he's still sitting up.
import ./plane { Vector, xy }

// A part's drops are numbered from `first` up to `end`.
pub table Part | first: Size | end: Size {
  head         | 0           | 19
  sweater      | 19          | 49
  trousers     | 49          | 68
}

pub const drop_count = 68
pub const chest = 42
pub const hand = 34
pub const feet = [66, 67]

// The drops are numbered as this reads. A column is 6 units wide, and a row is 10.4 high.
const sitting = """
  ...o.o.o
  ..o.o.o.o
  .o.o.o.o.o
  ..o.o.o.o
  ...o.o.o
  ..x.x.x.x
  .x.x.x.x
  x.x.x.x.x.x.x.x
  .x.x.x.x.x
  x.x.x.x.x
  .x.x.x.x
  #.#.#.#.#.#.#
  .#.#.#.#.#.#.#
  ..............#
  .............#
  ..............#
  .............#.#
  """

// His drops as he sits facing right, with the back of his seat at `corner`.
pub fn seated_drops(corner: Vector) -> List<Vector> {
  claim result.size == drop_count

  offsets.map(offset => corner + offset)
}

const offsets: List<Vector> = read_sitting()

fn read_sitting() -> List<Vector> {
  var drops = List<Vector>()
  for row, line in sitting.lines() {
    for column in 0..line.size {
      if line[column] == '.' { continue }
      drops.push(xy(8.0 + F64(column) * 6.0, -8.0 + F64(row - 12) * 10.4))
    }
  }

  drops
}

pub fn Part.among(self, drops: [Vector]) -> [Vector] { drops[@first..@end] }

expect seated_drops(xy(0.0, 0.0)).size == drop_count
expect sitting.bytes.count(mark => mark == 'o') == Part.head.end
expect sitting.bytes.count(mark => mark == '#') == drop_count - Part.trousers.first
