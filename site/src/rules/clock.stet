// The rules advance in fixed ticks, so that the game plays the same on every screen.
pub const ticks_a_second = 120
pub const tick: F64 = 1.0 / F64(ticks_a_second)

pub fn seconds(ticks: Int) -> F64 { F64(ticks) / F64(ticks_a_second) }

// Like a stopwatch, this rounds down.
pub fn shown(ticks: Size) -> Text {
  "{ticks / ticks_a_second}.{ticks % ticks_a_second * 10 / ticks_a_second} s"
}

expect [shown(0), shown(119), shown(1500)] == ["0.0 s", "0.9 s", "12.5 s"]
