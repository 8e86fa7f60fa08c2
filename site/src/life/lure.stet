// A float with bait under it, that the viewer drops. Hosts come to circle it, which brings them
// close enough for their riders to change.
import shading { Vec2, saturate }
import ./clock

pub const lifetime_ticks = 60 * clock.ticks_per_second

// Its scent spreads at this many meters a second, until it reaches its full range.
const scent_speed: F32 = 7
const scent_range: F32 = 19

pub const float_radius: F32 = 0.62

// The interchange is the water within this many meters of a lure, and a ring is drawn round it.
pub const interchange_radius: F32 = 12

// `age` is in ticks, and `changes` counts the remoras that have changed hosts around it.
pub data Lure { key id: Int, at: Vec2, age: Int = 0, changes: Int = 0 }

pub fn Lure.reach(self) -> F32 { min(clock.to_seconds(@age) * scent_speed, scent_range) }

pub fn Lure.is_near(self, place: Vec2) -> Bool { (place - @at).length() < interchange_radius }

// The share of the bait that's left.
pub fn Lure.freshness(self) -> F32 { saturate(1 - F32(@age) / F32(lifetime_ticks)) }
