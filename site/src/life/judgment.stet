// What a remora thinks of a ride. A rating runs from about -1 for a dreadful one to 1 for the best.
import shading { exp }
import ./host { Host }

// Scraps a second that make for a good living.
const plenty: F32 = 190

// A leap is a risk, so the new ride has to promise this much more than the old.
pub const worth_leaping: F32 = 0.16

// The smell of bait excites a remora, and it will then leap for much less.
pub const worth_leaping_at_a_lure: F32 = 0.02

// How well fed this many scraps a second leave a remora, from 0 to 1.
pub fn fullness(meals: F32) -> F32 { 1 - exp(-meals / plenty) }

// The share of a host's other spots that are taken, as one of its `riders` sees it.
pub fn crowding(host: Host, riders: Int) -> F32 { F32(riders - 1) / F32(host.capacity() - 1) }

// `fussiness` is how much this remora minds a crowd, from 0 to 1. None likes to be on a host that's
// off to a ledge.
pub fn rate(host: Host, meals: F32, riders: Int, fussiness: F32) -> F32 {
  danger: F32 = if host.is_fed_up() { 0.35 } else { 0 }
  fullness(meals) - crowding(host, riders) * (0.1 + fussiness * 0.5) - danger
}

// Another host is judged by the share of its recent scraps that one more rider would have had.
pub fn rate_prospect(host: Host, riders: Size, fussiness: F32) -> F32 {
  rate(host, host.bounty / F32(riders + 1), riders + 1, fussiness)
}
