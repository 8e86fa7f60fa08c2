// How a remora predicts whether it can catch a host. It's all in whole numbers, so that it can be
// proved: lengths are in millimeters, and times are in ticks of the lagoon's clock.

pub const full_energy = 10_000

// In each tick of a sprint, a remora covers this many millimeters and spends this much energy.
pub const speed = 80
pub const cost_per_tick = 80

// No remora plans a longer sprint than this, however well fed it is.
pub const longest_ticks = 75

// A remora sees only to the nearest millimeter, so a sprint can take a little longer than it
// forecast. It keeps back the energy for this many more ticks.
const spare_ticks = 3

// The claims below take their limits from these figures. README.md promises six meters, and that a
// sprint isn't free.
claim speed * longest_ticks == 6000, cost_per_tick > 0

pub type Energy = Int where 0 <= it <= full_energy
pub type Ticks = Int where 1 <= it <= longest_ticks

// A kilometer is far beyond anything that a remora can see.
pub type Millimeters = Int where -1_000_000 <= it <= 1_000_000

// Where a spot on a host is, measured from the remora, and how far it moves in each tick.
pub data Sighting { x: Millimeters, y: Millimeters, drift_x: Millimeters, drift_y: Millimeters }

// Whether a sprint of this length reaches the spot, if its host holds its course and its speed, and
// leaves the remora its energy to spare.
pub spec fn is_catch(sighting: Sighting, energy: Int, ticks: Int) -> Bool {
  x = sighting.x + sighting.drift_x * ticks
  y = sighting.y + sighting.drift_y * ticks
  x * x + y * y <= (speed * ticks) * (speed * ticks)
    and cost_per_tick * (ticks + spare_ticks) <= energy
}

pub spec fn can_catch(sighting: Sighting, energy: Int) -> Bool {
  any ticks in 1..=longest_ticks { is_catch(sighting, energy, ticks) }
}

// The length of the shortest sprint that catches the spot, or none if the remora can't catch it.
pub fn forecast(sighting: Sighting, energy: Energy) -> Ticks? {
  claim (result is not none) == can_catch(sighting, energy)
  claim if result is some(ticks) {
    is_catch(sighting, energy, ticks)
      and every fewer in 1..ticks { not is_catch(sighting, energy, fewer) }
  }

  for ticks in 1..=affordable_ticks(energy) {
    if sighting.is_in_reach_after(ticks) { return ticks }
  }

  none
}

// The longest sprint that a remora with this much energy would plan.
pub fn affordable_ticks(energy: Energy) -> Int {
  (energy / cost_per_tick - spare_ticks).clamp(0, longest_ticks)
}

pub fn has_full_sprint(energy: Energy) -> Bool { affordable_ticks(energy) == longest_ticks }

// How far a remora could sprint, rounded down so that it never promises too much.
pub fn range_in_decimeters(energy: Energy) -> Int { affordable_ticks(energy) * speed / 100 }

fn Sighting.is_in_reach_after(self, ticks: Ticks) -> Bool {
  (x, y) = (@x + @drift_x * ticks, @y + @drift_y * ticks)
  reach = speed * ticks
  x * x + y * y <= reach * reach
}
