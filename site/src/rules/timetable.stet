// The day's classrooms, in order.
import ./basket { Basket }
import ./chart { Chart }
import ./furniture { Piece, books, cart, chair, cupboard, ramp_down, ramp_up }
import ./peg_line { PegLine }
import ./plane { xy }
import ./props { Props }
import ./room { Room, Tip }
import ./star { Star }
import ./teacher { Look, Spell, Teacher }

pub const rooms: List<Room> = [
  long_division,
  circles,
  parabolas,
  triangles,
  projectiles,
  final_exam,
]

pub const long_division: Room = Room {
  title: "Long Division",
  par_seconds: 24,
  sums: ["9,184 ÷ 7 = 1,312", "9,191 ÷ 7 = 1,313", "9,198 ÷ 7 = …"],
  obstacles: [cart(560.0), books(1130.0, 84.0)],
  teacher: Teacher {
    x: 950.0,
    routine: [writing(5), looking(2, -95.0, -8.0), writing(4), looking(2, -95.0, 95.0)],
  },
  star: Star { wants: :hook, place: xy(50.0, -150.0) },
  tips: [
    tip(0.0, "Milton is so bored that he's going runny. Pour him out of the door."),
    tip(330.0, "He can squeeze under things while he's soft. She can't see into the shadows."),
    tip(620.0, "When she says “Hmm?”, she's about to look. Let go to freeze!"),
    tip(1000.0, "Keep leaning, and he'll ooze up and over the books."),
  ],
}

pub const circles: Room = Room {
  title: "Circles",
  par_seconds: 12,
  sums: ["C = 2πr     A = πr²", "Copy out π", "until it ends."],
  obstacles: [ramp_up(1010.0, 220.0, 72.0)],
  props: Props { basket: Basket { foot: xy(470.0, 0.0) } },
  teacher: Teacher { x: 940.0, routine: [looking(7, -48.0, 58.0), looking(2, -92.0, 58.0)] },
  star: Star { wants: :roller, place: xy(300.0, -60.0) },
  tips: [
    tip(0.0, "She never takes her eyes off that floor. Pour him into the wastebasket."),
    tip(570.0, "He can move in plain sight if he's rigid, and round is fastest."),
  ],
}

pub const parabolas: Room = Room {
  title: "Parabolas",
  par_seconds: 22,
  sums: ["y = −x²", "What goes up", "is on the test."],
  obstacles: [chair(480.0), cupboard(960.0, 220.0, 230.0)],
  props: Props { line: line_from(chair(480.0), 1240.0) },
  teacher: Teacher {
    x: 800.0,
    routine: [writing(7), looking(3, -125.0, -8.0), looking(2, 8.0, 125.0)],
  },
  star: Star { wants: :wedge, place: xy(930.0, -30.0) },
  tips: [
    tip(0.0, "Those lockers are too smooth to climb. Drape him over the spare chair."),
    tip(620.0, "The only way over is up. Ooze back, and hang him on the chair."),
    tip(960.0, "Now for the door."),
  ],
}

pub const triangles: Room = Room {
  title: "Triangles",
  par_seconds: 22,
  sums: ["a² + b² = c²", "Find x.", "No, don't just circle it."],
  obstacles: [books(390.0, 126.0), cupboard(486.0, 150.0, 126.0)],
  props: Props { chart: Chart { x: 1230.0 } },
  teacher: Teacher {
    x: 930.0,
    routine: [writing(4), looking(3, -10.0, 80.0), looking(3, -92.0, 10.0)],
  },
  star: Star { wants: :hook, place: xy(245.0, -30.0) },
  tips: [
    tip(0.0, "The seven times table is in the way. Start by climbing the books."),
    tip(
      660.0,
      "Melt him leftward into the lockers, freeze the wedge, and slide it under the chart.",
    ),
    tip(1180.0, "The thin end of the wedge! Now for the door."),
  ],
}

pub const projectiles: Room = Room {
  title: "Projectiles",
  par_seconds: 18,
  sums: ["A boy leaves a ramp", "at 5 meters a second.", "Why?"],
  obstacles: [
    books(370.0, 168.0),
    cupboard(466.0, 130.0, 168.0),
    ramp_down(596.0, 290.0, 168.0),
    ramp_up(970.0, 200.0, 84.0),
    cupboard(1280.0, 70.0, 92.0),
  ],
  props: Props { basket: Basket { foot: xy(516.0, -168.0) } },
  teacher: Teacher {
    x: 930.0,
    routine: [looking(5, 40.0, 80.0, sweep: -140.0), looking(5, -100.0, -60.0, sweep: 140.0)],
  },
  star: Star { wants: :wedge, place: xy(1540.0, -30.0) },
  tips: [
    tip(0.0, "What a fine place for a wastebasket. Mind her sweeping eye."),
    tip(620.0, "Keep leaning right, all the way to the jump."),
    tip(1190.0, "If he falls short, climb back to the basket or restart."),
    tip(1350.0, "What a landing."),
  ],
}

pub const final_exam: Room = Room {
  title: "Final Exam",
  par_seconds: 36,
  sums: ["FINAL EXAM", "No talking. No melting.", "Show your work."],
  obstacles: [
    ramp_up(600.0, 220.0, 105.0), cupboard(820.0, 70.0, 105.0), chair(1210.0),
    cupboard(1350.0, 70.0, 250.0),
  ],
  props: Props {
    basket: Basket { foot: xy(440.0, 0.0) },
    chart: Chart { x: 1110.0 },
    line: line_from(chair(1210.0), 1440.0),
  },
  teacher: Teacher {
    x: 740.0,
    routine: [
      looking(4, -36.0, 24.0), looking(2, -92.0, 24.0), looking(3, -36.0, 24.0),
      looking(3, -36.0, 100.0),
    ],
  },
  star: Star { wants: :roller, place: xy(270.0, -60.0) },
  tips: [
    tip(0.0, "This exam covers everything. Question one: cross the floor."),
    tip(900.0, "Question two: lift the chart."),
    tip(1100.0, "Question three: get over the lockers."),
  ],
}

// A line that rises through the back of a chair, and then runs along under the ceiling.
fn line_from(seat: Piece, end_x: F64) -> PegLine {
  start = seat.back_top() + xy(0.0, 30.0)
  PegLine { path: [start, xy(start.x, -490.0), xy(start.x + 40.0, -540.0), xy(end_x, -540.0)] }
}

fn writing(seconds: Int) -> Spell { Spell { seconds } }

fn looking(seconds: Int, from: F64, to: F64, sweep: F64 = 0.0) -> Spell {
  Spell { seconds, look: Look { from, to, sweep } }
}

fn tip(from_x: F64, words: Str) -> Tip { Tip { from_x, words } }
