// The rules advance in fixed ticks, so that the game plays the same on every screen.
pub const ticks_a_second = 120
pub const tick: F64 = 1.0 / F64(ticks_a_second)

pub fn seconds(ticks: Int) -> F64 { F64(ticks) / F64(ticks_a_second) }
