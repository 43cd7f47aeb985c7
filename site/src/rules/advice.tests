import ./lesson { Controls }
import ./room { Room }
import ./timetable { rooms }

// Each new thing that's said while he oozes to the right, until `last` is.
fn told_in(room: Room, last: Str) -> List<Text> {
  var now = Lesson(room), told: List<Text> = [advice(now)]
  while told.last() != last and now.phase is :waiting | :playing and now.ticks < 2400 {
    now.advance(Controls { lean: :right, is_softening: true })
    words = advice(now)
    if words.starts_with("That's a hook!") { expect now.pupil.form() == :hook }
    if told.last() != words { told.push(words) }
  }

  told
}

test "the tips follow him across the room, and give way to a telling-off" {
  tips = rooms[0].tips.map(tip => tip.words)
  seen = "She saw him ooze! She never notices him while he's rigid."
  expect told_in(rooms[0], "He's out!")
    == [tips[0], tips[1], tips[2], seen, tips[2], tips[3], seen, tips[3], "He's out!"]
}

test "he's told when he's a hook on the line" {
  hooked = "That's a hook! Let go, and wait for a peg."
  expect told_in(rooms[2], hooked) == [rooms[2].tips[0].words, hooked]
}
