// A gold star, for extra credit. It isn't solid and hides nothing, so only the lesson knows of it.
import ./form { Form }
import ./plane { Vector, distance_squared }
import ./pupil { Pupil }

const reach = 30.0

pub data Star { wants: Form where it is :roller | :hook | :wedge, place: Vector }

pub fn Star.need(self) -> Text { "needs a {@wants.title.lower_ascii()}" }

pub fn Star.yields_to(self, boy: Pupil) -> Bool {
  not boy.is_soft()
    and boy.form() == @wants
    and boy.drops().any(drop => distance_squared(drop, @place) <= reach * reach)
}
