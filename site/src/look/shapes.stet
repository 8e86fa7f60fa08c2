// Patterns and outlines for the shaders. A distance to an outline is negative inside it.
import shading { Vec2, abs, floor, fract, mix, noise, saturate, sin, sqrt, vec2 }

// Two numbers from 0 to 1 that look random.
pub fn scatter(seed: Vec2) -> Vec2 {
  mixed = (seed * vec2(0.1031, 0.0973)).map(fract)
  stirred = mixed + mixed.dot(vec2(mixed.y, mixed.x) + 33.33)
  (vec2(stirred.y, stirred.x) * (stirred.x + stirred.y) * vec2(7.13, 5.71)).map(fract)
}

// Noise at three scales. Each is turned from the last, which hides the grid.
pub fn rough(at: Vec2) -> F32 {
  noise(at) * 0.57
    + noise(at.rotate(vec2(1.7, 1.2))) * 0.29
    + noise(at.rotate(vec2(2.4, -3.9))) * 0.14
}

// How far a place is from the nearest of some scattered points, and from the nearest wall between
// two points' cells. `tone` is a random number for its cell.
pub data Cell { to_center: F32, to_wall: F32, tone: F32 }

// The points are about 1 apart, and they circle as `phase` grows.
pub fn cell_at(at: Vec2, phase: F32 = 0) -> Cell {
  corner = at.map(floor)
  var nearest: F32 = 9, second: F32 = 9, tone: F32 = 0
  for k in 0..9 {
    square = corner + vec2(F32(k % 3) - 1, F32(k / 3) - 1)
    luck = scatter(square)
    distance = (square + 0.5 + (luck * 6.283 + phase).map(sin) * 0.36 - at).length_squared()
    second = min(second, max(nearest, distance))
    if distance < nearest { (nearest, tone) = (distance, luck.x) }
  }

  Cell { to_center: sqrt(nearest), to_wall: sqrt(second) - sqrt(nearest), tone }
}

// This is only exact near the outline.
pub fn oval(at: Vec2, radii: Vec2) -> F32 {
  scaled = (at / radii).length()
  scaled * (scaled - 1) / max((at / (radii * radii)).length(), 0.0001)
}

// A line with round ends, whose radius changes evenly along it.
pub fn limb(at: Vec2, start: Vec2, end: Vec2, start_radius: F32, end_radius: F32) -> F32 {
  along = saturate((at - start).dot(end - start) / max((end - start).length_squared(), 0.000001))
  (at - start.mix(end, along)).length() - mix(start_radius, end_radius, along)
}

// Joins two shapes, and fills the corner between them to about this width.
pub fn weld(a: F32, b: F32, width: F32) -> F32 {
  overlap = max(width - abs(a - b), 0) / width
  min(a, b) - overlap * overlap * width * 0.25
}
