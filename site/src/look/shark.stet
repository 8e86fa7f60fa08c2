// The two sharks. Each is measured in its own half lengths, with the nose at x = 1.
import shading { Rgb, Vec2, abs, cos, rgb, saturate, sin, smoothstep, vec2 }
import ./paint { Painter }
import ./shapes { cell_at, limb, oval, weld }

pub fn paint_reef_shark(edit painter: Painter, point: Vec2, stroke: F32) {
  size: F32 = 2.4
  at = point / size
  (gray, ink) = (rgb(0.1, 0.155, 0.21), rgb(0.008, 0.012, 0.02))
  tips = max(smoothstep(0.41, 0.45, abs(at.y)), smoothstep(-1.01, -1.06, at.x))
  painter.add(fins(at, 0.12, stroke) * size, (gray * 0.85).mix(ink, tips))

  head = oval(at - vec2(0.38, 0), vec2(0.62, 0.19))
  trunk = limb(at, vec2(0.15, 0), vec2(-0.85, 0), 0.175, 0.025)
  flank = smoothstep(0.1, 0.22, abs(at.y) - min(at.x, 0) * 0.15)
  skin = gray.mix(rgb(0.42, 0.56, 0.62), flank) * gills(at, 0.52, 0.11)
  painter.add(weld(head, trunk, 0.03) * size, skin * painter.dome(roundness(at, 0.2)))
  painter.add(dorsal_fin(at, 0.14) * size, gray.mix(ink, smoothstep(0, -0.08, at.x)))
  painter.add(((vec2(at.x, abs(at.y)) - vec2(0.79, 0.112)).length() - 0.018) * size, ink)
}

pub fn paint_whale_shark(edit painter: Painter, point: Vec2, stroke: F32) {
  size: F32 = 4.3
  at = point / size
  half = vec2(at.x, abs(at.y))
  hide = spotted(point)
  painter.add(fins(at, 0.17, stroke) * size, hide * 0.8)

  // Its head is broad and blunt.
  head = limb(half, vec2(0.3, 0.03), vec2(0.84, 0.075), 0.225, 0.135)
  snout = oval(at - vec2(0.84, 0), vec2(0.155, 0.2))
  trunk = limb(at, vec2(0.25, 0), vec2(-0.85, 0), 0.245, 0.028)
  ridges =
    1 + cos(at.y / (0.2 + min(at.x, 0.2) * 0.17 + 0.02) * 13) * 0.13 * smoothstep(0.6, 0.2, at.x)
  skin = hide * (ridges * gills(at, 0.5, 0.17))
  painter.add(weld(min(head, snout), trunk, 0.02) * size, skin * painter.dome(roundness(at, 0.27)))
  painter.add(dorsal_fin(at, -0.22) * size, rgb(0.03, 0.075, 0.15))
  painter.add(((half - vec2(0.88, 0.185)).length() - 0.012) * size, rgb(0, 0, 0))
}

// The spots are finer on the head.
fn spotted(point: Vec2) -> Rgb {
  cell = cell_at(vec2(point.x, abs(point.y)) * (3.1 + smoothstep(1.5, 5, point.x) * 0.9))
  rgb(0.03, 0.085, 0.18)
    .mix(rgb(0.5, 0.72, 0.85), smoothstep(0.25, 0.12, cell.to_center + cell.tone * 0.06))
}

// The paired fins and the tail, on a body whose sides are `girth` from its spine.
fn fins(at: Vec2, girth: F32, stroke: F32) -> F32 {
  half = vec2(at.x, abs(at.y))
  swept = vec2(half.x + (half.y - girth).powi(2) * 1.3, half.y)
  pectoral = limb(swept, vec2(0.33, girth), vec2(0.26, girth + 0.39), 0.11, 0.012)
  pelvic = limb(half, vec2(-0.3, girth * 0.55), vec2(-0.45, girth + 0.07), 0.05, 0.008)

  // The tail is upright, but it twists as it beats, and so shows both of its lobes.
  twist = 0.13 + sin(stroke - 2) * 0.04
  upper = limb(at, vec2(-0.82, 0), vec2(-1.17, twist * 1.2), 0.05, 0.006)
  lower = limb(at, vec2(-0.83, 0), vec2(-1.02, -twist * 1.1), 0.042, 0.006)
  min(min(pectoral, pelvic), weld(upper, lower, 0.05))
}

fn dorsal_fin(at: Vec2, front: F32) -> F32 {
  limb(at, vec2(front, 0), vec2(front - 0.27, 0.025), 0.026, 0.005)
}

// A factor that darkens five slits on each side.
fn gills(at: Vec2, x: F32, y: F32) -> F32 {
  patch = smoothstep(0.075, 0.06, abs(at.x - x)) * smoothstep(y, y + 0.02, abs(at.y))
  1 - patch * saturate(sin((at.x - abs(at.y) * 0.3) * 210)) * 0.55
}

fn roundness(at: Vec2, girth: F32) -> Vec2 {
  vec2(smoothstep(0.6, 1.2, at.x), at.y / (girth * (0.2 + smoothstep(-1.1, 0.2, at.x) * 0.8)))
}
