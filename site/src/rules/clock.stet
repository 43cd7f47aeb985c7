// The rules advance in fixed ticks, so that the game plays the same on every screen.
pub const ticks_a_second = 120
pub const tick: F64 = 1.0 / F64(ticks_a_second)

pub fn seconds(ticks: Int) -> F64 { F64(ticks) / F64(ticks_a_second) }

pub fn shown(ticks: Size) -> Text {
  time = tenths(ticks)
  "{time / 10}.{time % 10} s"
}

fn tenths(ticks: Size) -> Int {
  // The time that's shown is within a room's limit just when the real one is.
  claim every limit: Int { (result <= limit * 10) == (ticks <= limit * 120) }
  claim (result * 12 - ticks).abs() < 12

  (ticks * 10).ceil_div(ticks_a_second)
}

expect [shown(0), shown(108), shown(109), shown(1500)] == ["0.0 s", "0.9 s", "1.0 s", "12.5 s"]
