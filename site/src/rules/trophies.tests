import ./playing { hook_and_barge, hook_and_sneak, hook_twice, played, roll_back_first }
import ./timetable { rooms }

fn picture_in(won: Trophies, title: Str) -> List<Vector>? { (try won.pictures.get(title)).places() }

test "nothing is recorded for a star that was confiscated, or isn't out of the door yet" {
  var won = Trophies {}
  won.record(played(Lesson(rooms[0]), hook_and_barge))
  won.record(played(Lesson(rooms[0]), hook_and_sneak[..2]))
  expect won == Trophies {}
}

test "a later win replaces the picture, whatever its mark, and nothing else does" {
  (first, second, other) = (
    played(Lesson(rooms[0]), hook_and_sneak),
    played(Lesson(rooms[0]), hook_twice),
    played(Lesson(rooms[1]), roll_back_first),
  )
  var won = Trophies {}
  won.record(first)
  won.record(other)
  won.record(played(Lesson(rooms[0]), hook_and_barge))
  expect picture_in(won, "Long Division") == first.gallery[1].drops
  won.record(second)
  expect picture_in(won, "Long Division") == second.gallery[2].drops
  expect picture_in(won, "Circles") == other.gallery[1].drops and won.pictures.size == 2
  expect json.try_decode<Trophies>(json.encode(won)) == won
}
