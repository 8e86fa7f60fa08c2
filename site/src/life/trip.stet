// A remora's errand for the viewer, who has sent it to a host.
import ./clock

const longest_ticks = 60 * clock.ticks_per_second

// `host` is the destination, and `began` is the tick after which the remora was sent.
pub data Trip { remora: Size, host: Size, began: Int }

// It stays at 0 while a last sprint plays out.
pub fn Trip.ticks_left(self, now: Int) -> Int { max(@began + longest_ticks - now, 0) }
