// Something that has just happened, which is kept for a little while so that it can be drawn.
import shading { Vec2 }
import ./clock

pub const lifetime_ticks = 3 * clock.ticks_per_second

// A `bite` lists the riders that had a share of it. A `wake` is left by a sprinting remora, and a
// `stir` by a host, for `across` meters to each side.
pub type Kind =
  | bite(host: Size, riders: List<Size>)
  | rub
  | leap
  | wake
  | stir(across: Vec2)
  | landing(remora: Size)

pub data Event { kind: Kind, at: Vec2, tick: Int }
