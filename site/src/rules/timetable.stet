// The day's classrooms, in order.
import ./furniture { books, cart }
import ./room { Room }
import ./teacher { Look, Spell, Teacher }

pub const rooms: List<Room> = [long_division]

const long_division: Room = Room {
  title: "Long Division",
  sums: ["9,184 ÷ 7 = 1,312", "9,191 ÷ 7 = 1,313", "9,198 ÷ 7 = …"],
  obstacles: [cart(560.0), books(1130.0, 84.0)],
  teacher: Teacher {
    x: 950.0,
    routine: [writing(5), looking(2, -95.0, -8.0), writing(4), looking(2, -95.0, 95.0)],
  },
}

fn writing(seconds: Int) -> Spell { Spell { seconds } }

fn looking(seconds: Int, from: F64, to: F64, sweep: F64 = 0.0) -> Spell {
  Spell { seconds, look: Look { from, to, sweep } }
}
