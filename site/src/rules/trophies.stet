// The stars that have been won. They're saved apart from the marks, so that neither can spoil the
// other.
import json { Json }
import ./anatomy
import ./lesson { Exhibit, Lesson }
import ./plane { Vector, xy }

// What's saved may have been edited, and a shape that's far larger than a room would take too long
// to draw.
pub data Drop { x: F64 where -2000.0 <= it <= 2000.0, y: F64 where -2000.0 <= it <= 2000.0 }
Drop is Json

pub data Picture { drops: List<Drop> where it.size == anatomy.drop_count }
Picture is Json

fn Picture.new(shape: Exhibit) -> Picture {
  Picture { drops: shape.drops.map(drop => Drop { x: drop.x, y: drop.y }) }
}

pub fn Picture.places(self) -> List<Vector> { @drops.map(drop => xy(drop.x, drop.y)) }

// The shape that last won each room's star, by the room's title.
pub data Trophies { pictures: Map<Text, Picture> = Map() }
Trophies is Json

pub fn Trophies.record(edit self, escape: Lesson) {
  if escape.winner() is some(shape) { @pictures[escape.room.title] = Picture(shape) }
}
