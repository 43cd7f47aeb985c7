// The stars that have been won. They're saved apart from the marks, so that neither can spoil the
// other.
import json { Json }
import ./anatomy
import ./lesson { Exhibit, Lesson }
import ./plane { Vector, xy }

// What's saved may have been edited, and a shape that's far larger than a room would take too long
// to draw.
pub data Drop { x: F64 where -2000.0 <= it <= 2000.0, y: F64 where -2000.0 <= it <= 2000.0 }
Drop is Json

pub data Picture { drops: List<Drop> where it.size == anatomy.drop_count }
Picture is Json

fn Picture.new(shape: Exhibit) -> Picture {
  Picture { drops: shape.drops.map(drop => Drop { x: drop.x, y: drop.y }) }
}

pub fn Picture.places(self) -> List<Vector> { @drops.map(drop => xy(drop.x, drop.y)) }

// The shape that last won each room's star, by the room's title.
pub data Trophies { pictures: Map<Text, Picture> = Map() }
Trophies is Json

pub fn Trophies.record(edit self, escape: Lesson) {
  // No star that has been won is ever lost.
  claim every title, _ in old @pictures { @pictures.has(title) }

  // Going out of the door with the star saves the shape that took it, and nothing else saves any.
  claim if escape.phase == :escaped and escape.star is :worn(taker) {
    @pictures.get(escape.room.title) is some(picture) and is_picture_of(picture, taker)
  } else {
    identical(self, old self)
  }

  claim every other: Text {
    other == escape.room.title or identical(@pictures.get(other), old @pictures.get(other))
  }

  if escape.winner() is some(shape) { @pictures[escape.room.title] = Picture(shape) }
}

spec fn is_picture_of(picture: Picture, shape: Exhibit) -> Bool {
  picture.drops.size == shape.drops.size and every index, drop in shape.drops {
    identical(picture.drops[index].x, drop.x) and identical(picture.drops[index].y, drop.y)
  }
}
