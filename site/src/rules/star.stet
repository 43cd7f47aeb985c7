// A gold star, for extra credit. It isn't solid and hides nothing, so only the lesson knows of it.
import ./form { Form }
import ./plane { Vector, distance_squared }
import ./pupil { Pupil }

const reach = 30.0

pub data Star { wants: Form where it is :roller | :hook | :wedge, place: Vector }

pub fn Star.need(self) -> Text { "needs a {@wants.title.lower_ascii()}" }

pub fn Star.yields_to(self, boy: Pupil) -> Bool {
  claim result == is_taken_by(self, boy)

  not boy.is_soft()
    and boy.form() == @wants
    and boy.drops().any(drop => distance_squared(drop, @place) <= reach * reach)
}

// The rule for taking it. The distance is written out, so that a changed constant is caught.
pub spec fn is_taken_by(prize: Star, boy: Pupil) -> Bool {
  (x, y) = (prize.place.x, prize.place.y)
  boy.state is :rigid(_, form) and form == prize.wants and any drop in boy.drops() {
    (drop.x - x) * (drop.x - x) + (drop.y - y) * (drop.y - y) <= 30.0 * 30.0
  }
}
