// A green turtle.
import shading { Rgb, Vec2, abs, cos, direction, fract, mix, noise, rgb, sin, smoothstep, vec2 }
import ./paint { Painter }
import ./shapes { cell_at, limb, oval, weld }

const shell_radii: Vec2 = vec2(1.18, 0.94)

// The middles of the large plates on one half of the shell.
const plates: [Vec2; 9] = [
  vec2(0.84, 0), vec2(0.42, 0), vec2(0, 0), vec2(-0.42, 0), vec2(-0.82, 0),
  vec2(0.62, 0.46), vec2(0.21, 0.54), vec2(-0.21, 0.52), vec2(-0.6, 0.42),
]

pub fn paint(edit painter: Painter, point: Vec2, stroke: F32) {
  half = vec2(point.x, abs(point.y))
  seams = smoothstep(0.2, 0.04, cell_at(half * 6.5).to_wall)
  hide = rgb(0.07, 0.15, 0.05).mix(rgb(0.48, 0.6, 0.3), seams * 0.8)
  painter.add(flippers(half, stroke), hide)

  head = point - vec2(1.5 + sin(stroke) * 0.04, 0)
  neck = limb(point, vec2(0.9, 0), vec2(1.4, 0), 0.27, 0.18)
  painter.add(
    weld(oval(head, vec2(0.36, 0.25)), neck, 0.1),
    hide * 1.15 * painter.dome(head / vec2(0.8, 0.3)),
  )
  painter.add((vec2(head.x, half.y) - vec2(0.13, 0.18)).length() - 0.05, rgb(0.01, 0.01, 0.01))

  // The shell narrows toward the tail.
  egg = vec2(point.x, point.y * (1 + smoothstep(0.2, -1.3, point.x) * 0.2))
  outward = egg / shell_radii
  painter.add(oval(egg, shell_radii), shell_color(half, outward) * painter.dome(outward))
}

fn flippers(half: Vec2, stroke: F32) -> F32 {
  shoulder = vec2(0.68, 0.55)
  sweep = 1.25 + sin(stroke) * 0.5
  elbow = shoulder + direction(sweep) * 0.68
  tip = elbow + direction(sweep + 0.7 - cos(stroke) * 0.3) * 0.98
  front = weld(limb(half, shoulder, elbow, 0.15, 0.21), limb(half, elbow, tip, 0.22, 0.035), 0.06)
  back = limb(half, vec2(-0.85, 0.38), vec2(-1.36, 0.62 + cos(stroke) * 0.08), 0.2, 0.13)
  min(min(front, back), limb(half, vec2(-1, 0), vec2(-1.36, 0), 0.1, 0.02))
}

fn shell_color(half: Vec2, outward: Vec2) -> Rgb {
  var nearest: F32 = 9, second: F32 = 9, from_middle = Vec2.zero()
  for plate in plates {
    distance = (half - plate).length()
    second = min(second, max(nearest, distance))
    if distance < nearest { (nearest, from_middle) = (distance, half - plate) }
  }

  // Each plate has a sunburst, and a ring of small plates runs round the rim.
  rays = noise(from_middle.normalize_or_zero() * 3.5 + (half - from_middle) * 20)
  plate = rgb(0.045, 0.05, 0.015)
    .mix(rgb(0.24, 0.17, 0.035), rays * smoothstep(0.42, 0.02, nearest) + 0.1)
  on_rim = smoothstep(0.82, 0.85, outward.length())
  notch = abs(fract(abs(outward.y).atan2(outward.x) * 3.8) - 0.5) * 0.3
  seam = min(mix(second - nearest, notch, on_rim), abs(outward.length() - 0.835) * 2)
  plate
    .mix(rgb(0.13, 0.19, 0.045), on_rim)
    .mix(rgb(0.36, 0.45, 0.17), smoothstep(0.05, 0.01, seam) * 0.8)
}
