// The map of the lagoon, seen from above. Places are in meters from its middle, with y running
// down.
import shading { Vec2, cos, direction, sin, vec2 }

// How far it is from the middle to the reef that rings the lagoon.
pub const half_size: Vec2 = vec2(25, 15.5)

// This is 0 in the middle and 1 on the reef, which is an oval with squarish shoulders.
pub fn outwardness(at: Vec2) -> F32 {
  scaled = (at / half_size).abs()
  (scaled.x.powi(3) + scaled.y.powi(3)).pow(1.0 / 3.0)
}

// The place itself if it's no further out than `limit`, and otherwise one nearer the middle.
pub fn pull_inside(at: Vec2, limit: F32) -> Vec2 { at * (limit / max(outwardness(at), limit)) }

// A ridge of rough rock, which runs along the direction `angle`.
pub data Ledge { at: Vec2, angle: F32 }

pub const ledge_half_length: F32 = 2.2

pub fn Ledge.nearest_point(self, to: Vec2) -> Vec2 {
  along = direction(@angle)
  @at + along * (to - @at).dot(along).clamp(-ledge_half_length, ledge_half_length)
}

pub const ledges: [Ledge; 4] = [
  Ledge { at: vec2(-15.5, -6.5), angle: -0.6 },
  Ledge { at: vec2(7.5, -9.5), angle: 0.2 },
  Ledge { at: vec2(16, 6), angle: -0.75 },
  Ledge { at: vec2(-4.5, 9.5), angle: 0.12 },
]

pub fn nearest_ledge(at: Vec2) -> Ledge {
  ledges.min_by(ledge => (ledge.at - at).length()) else panic("there's always a ledge")
}

pub type Food = seagrass | plankton | sardines

// Each food is found in this many patches.
pub const patch_count = 2

pub const meadows: [Vec2; patch_count] = [vec2(-14.5, 5), vec2(15.5, -4)]

// Meadows stay put, while plankton drift and sardines roam.
pub fn patch_at(food: Food, patch: Int, time: F32) -> Vec2 {
  side = F32(patch) * 2 - 1
  match food {
    :seagrass => meadows[patch]
    :plankton => vec2(7.5, 4) * side + direction(time * 0.021 + side) * vec2(3.5, 2.5)
    :sardines => vec2(5 * side + sin(time * 0.047 + side) * 6, -5 * side + cos(time * 0.071) * 2.5)
  }
}
