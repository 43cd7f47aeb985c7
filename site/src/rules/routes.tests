// Ways through the rooms, exact to the tick, for the tests of the rules and of the page. One that
// stops partway is named for the moment at which it stops.
import ./playing { Move, melt, rest, roll, until_out }

// Long Division

// He has just taken the star, as a hook on his own chair.
pub const hook_the_star: List<Move> = [melt(:left, 140), rest(10)]

// From 5.0 s, this gets him out by freezing whenever she looks.
pub const sneak_out: List<Move> = [
  rest(240),
  melt(:right, 480),
  rest(240),
  melt(:right, 600),
  rest(240),
  melt(:right, until_out),
]

// Wins the star, with an A+.
pub const hook_and_sneak: List<Move> = hook_the_star + [melt(:right, 450)] + sneak_out

// Has it confiscated, and then leaves without it.
pub const hook_and_barge: List<Move> = hook_the_star + [melt(:right, until_out)]

// She has noticed him in tick 640 and confiscated it, and is telling him off.
pub const lose_the_star: List<Move> = hook_the_star + [melt(:left, 450), melt(:right, 100)]

// He has just taken it back with a second hook, in tick 801.
pub const hook_it_again: List<Move> = lose_the_star + [melt(:right, 100), rest(40)]

// Goes on from there, and wins it.
pub const hook_twice: List<Move> = hook_it_again + [
  melt(:right, 480),
  rest(240),
  melt(:right, 600),
  rest(240),
  melt(:right, 480),
  rest(240),
  melt(:right, until_out),
]

// Circles

// These leave without the star, and with it.
pub const roll_straight_out: List<Move> = [melt(:right, 800), roll(:right, until_out)]

pub const roll_back_first: List<Move> = [
  melt(:right, 800),
  rest(600),
  roll(:left, 120),
  roll(:right, until_out),
]

// Parabolas

// He has just taken the star, as a wedge against the lockers.
pub const wedge_the_star: List<Move> = [melt(:right, 840), rest(600), melt(:right, 300), rest(10)]

// Wins it, and leaves as a hook.
pub const wedge_and_hang: List<Move> = wedge_the_star + [melt(:left, 530), rest(until_out)]

// Triangles and the Final Exam

pub const to_the_triangles_chart: List<Move> = [melt(:right, 1400)]
pub const to_the_exam_chart: List<Move> = [melt(:right, 800), rest(250), roll(:right, 400)]
