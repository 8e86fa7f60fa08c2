// A manta ray.
import shading { Vec2, abs, cos, noise, rgb, saturate, sin, smoothstep, vec2 }
import ./paint { Painter }
import ./shapes { limb, oval, weld }

pub fn paint(edit painter: Painter, point: Vec2, stroke: F32) {
  half = vec2(point.x, abs(point.y))
  back = rgb(0.012, 0.024, 0.06)

  whip = vec2(point.x, point.y + sin(stroke + point.x * 2) * (point.x + 1) * 0.07)
  painter.add(limb(whip, vec2(-1, 0), vec2(-3, 0), 0.06, 0.012), back)
  painter.add(limb(half, vec2(-0.9, 0.14), vec2(-1.32, 0.2), 0.17, 0.09), back * 1.6)
  horn = limb(half, vec2(0.9, 0.38), vec2(1.5, 0.31 + sin(stroke) * 0.04), 0.14, 0.07)
  painter.add(horn, back.mix(rgb(0.5, 0.66, 0.75), smoothstep(1.15, 1.7, point.x)))

  // `span` runs from the spine to a wing's tip. A beat travels out along the wing, which looks
  // shorter at the top and the bottom of it.
  span = half.y / (2.5 + cos(stroke * 2 - 2.4) * 0.16)
  lift = sin(stroke - span * 1.5)
  x = point.x - lift * span * span * 0.36
  leading = 1.08 - span * 0.45 - span * span * 1.3
  trailing = -1.15 + span * 1.55 - span * span * 1.07
  wing = max(max(x - leading, trailing - x) * 0.65, (span - 1) * 2)
  outline = weld(wing, oval(point - vec2(0.2, 0), vec2(0.95, 0.55)), 0.12)

  // It has a white chevron on each shoulder, and pale tips.
  mottle = (noise(half * 6) - 0.5) * 0.1
  shoulder = smoothstep(
    0.12,
    -0.08,
    limb(vec2(x, half.y), vec2(0.62, 0.58), vec2(0.3, 1.35), 0.17, 0.02) + mottle,
  )
  pale = saturate(shoulder * 0.55 + smoothstep(0.68, 1.05, span + mottle) * 0.6)
  sheen =
    rgb(0.02, 0.055, 0.11) * saturate(0.5 + lift * span * 1.1 + smoothstep(0.6, 0, half.y) * 0.4)
  painter.add(
    outline,
    (back + sheen).mix(rgb(0.62, 0.78, 0.85), pale) * painter.dome(point / vec2(2, 3.4)),
  )
}
