// The lagoon moves in ticks that are all the same length.

pub const ticks_per_second = 60
pub const tick_seconds: F32 = 1.0 / 60.0

pub fn to_seconds(ticks: Int) -> F32 { F32(ticks) * tick_seconds }

// Moves a value one tick's worth toward a goal, so that it mostly gets there in `seconds`.
pub fn ease(value: F32, goal: F32, seconds: F32) -> F32 {
  value + (goal - value) * (tick_seconds / seconds)
}
