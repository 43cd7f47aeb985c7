// A classroom, as it is when the lesson begins.
import ./furniture { Piece, chair, desk }
import ./plane { Bounds }
import ./props { Props }
import ./solid { Solid, block }
import ./star { Star }
import ./teacher { Teacher }

pub const width = 1600.0
pub const height = 620.0

// He has left once his middle is in here.
pub const doorway: Bounds = Bounds { left: 1470.0, top: -200.0, right: width, bottom: 0.0 }

// The pupil always sits in the back row.
pub const his_chair: Piece = chair(70.0)
const his_desk: Piece = desk(182.0)

// What the player is told once he has got as far as `from_x`.
pub data Tip { from_x: F64, words: Text }

pub data Room {
  title: Text,
  // What's on the blackboard, a line at a time.
  sums: List<Text> = [],
  obstacles: List<Piece> = [],
  props: Props = Props {},
  teacher: Teacher,
  star: Star,
  tips: List<Tip> = [],
  // Full marks need him out within this time.
  par_seconds: Int = 30,
}

pub fn Room.pieces(self) -> List<Piece> {
  var all: List<Piece> = [his_chair, his_desk]
  all.extend(@obstacles)
  all
}

pub fn Room.screens(self) -> List<Bounds> { @obstacles.filter_map(piece => piece.screen()) }

pub fn Room.solids(self) -> List<Solid> { shell + @pieces().flat_map(piece => piece.solids()) }

// The floor, the ceiling and the two walls.
const shell: List<Solid> = [
  block(Bounds { ..outside, top: 0.0 }),
  block(Bounds { ..outside, bottom: -height }),
  block(Bounds { ..outside, right: 0.0 }),
  block(Bounds { ..outside, left: width }),
]

const outside: Bounds = Bounds {
  left: -200.0,
  top: -height - 200.0,
  right: width + 200.0,
  bottom: 200.0,
}
