import ./playing { played }
import ./routes { hook_and_barge, hook_and_sneak, hook_the_star, hook_twice, roll_back_first }
import ./timetable { circles, long_division }

fn picture_in(won: Trophies, title: Str) -> List<Vector>? { (try won.pictures.get(title)).places() }

test "nothing is recorded for a star that was confiscated, or isn't out of the door yet" {
  var won = Trophies {}
  won.record(played(Lesson(long_division), hook_and_barge))
  won.record(played(Lesson(long_division), hook_the_star))
  expect won == Trophies {}
}

test "a later win replaces the picture, whatever its mark, and nothing else does" {
  (first, second, other) = (
    played(Lesson(long_division), hook_and_sneak),
    played(Lesson(long_division), hook_twice),
    played(Lesson(circles), roll_back_first),
  )
  var won = Trophies {}
  won.record(first)
  won.record(other)
  won.record(played(Lesson(long_division), hook_and_barge))
  expect picture_in(won, "Long Division") == first.gallery[1].drops
  won.record(second)
  expect picture_in(won, "Long Division") == second.gallery[2].drops
  expect picture_in(won, "Circles") == other.gallery[1].drops and won.pictures.size == 2
  expect json.try_decode<Trophies>(json.encode(won)) == won
}
