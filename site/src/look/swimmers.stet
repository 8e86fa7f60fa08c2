// Hosts and remoras, as they're drawn.
import shading { Quad, Rgba, Vec2, abs, direction, noise, rgb, saturate, sin, smoothstep, vec2 }
import ../life/judgment
import ../life/remora { Remora }
import ../life/species { Body }
import ./paint { Painter }
import ./ray
import ./shapes { limb, oval, weld }
import ./shark
import ./turtle
import ./water { Water, glow_color }

pub fn host_quad(body: Body) -> Quad {
  size = match body.species {
    :whale_shark => vec2(10.6, 6.6)
    :shark => vec2(6, 3.6)
    :ray => vec2(6.2, 5.6)
    :turtle => vec2(4.2, 4.6)
  }

  Quad.rectangle(body.at, size, body.heading)
}

pub fn host_color(body: Body, at: Vec2, water: Water) -> Rgba? {
  var painter = Painter(water, body.heading)
  point = body.point_under(at)
  match body.species {
    :whale_shark => shark.paint_whale_shark(edit painter, point, body.stroke)
    :shark => shark.paint_reef_shark(edit painter, point, body.stroke)
    :ray => ray.paint(edit painter, point, body.stroke)
    :turtle => turtle.paint(edit painter, point, body.stroke)
  }

  painted = painter.painted
  if painted.a == 0 { return none }
  dapple = (painted.rgb() * 0.9 + rgb(0.03, 0.09, 0.1) * painted.a) * water.caustics(at + 30)
  lit = (painted.rgb() + dapple) * water.sky.light.mix(rgb(0.45, 0.6, 0.85), water.sky.night * 0.8)

  // At night, the plankton that it brushes aside light up its outline.
  rim = smoothstep(-0.1, 0, painter.outline) * noise(point * 3 + vec2(water.time * 3, 0))
  (lit + glow_color * (rim * painted.a * water.sky.night * 0.7)).with_alpha(painted.a)
}

// The part of a remora that its shader needs. `effort` is how hard it swims, from 0 to 1.
pub data Sucker { at: Vec2, heading: F32, wriggle: F32, effort: F32, fullness: F32 }

pub fn Sucker.of(remora: Remora, is_riding: Bool) -> Sucker {
  Sucker {
    at: remora.at,
    heading: remora.heading,
    wriggle: remora.wriggle,
    effort: if is_riding { 0.35 } else { 1 },
    fullness: judgment.fullness(remora.meals),
  }
}

pub fn Sucker.quad(self) -> Quad { Quad.rectangle(@at, vec2(1.4, 0.8), @heading) }

// A hungry remora is silver, and a well fed one is gold.
pub fn Sucker.color_at(self, at: Vec2, water: Water) -> Rgba {
  straight = (at - @at).rotate(direction(-@heading))
  wag = sin(@wriggle + straight.x * 6) * (straight.x - 0.4).powi(2) * 0.13 * @effort
  point = vec2(straight.x, straight.y - wag)
  half = vec2(point.x, abs(point.y))

  trunk = weld(
    oval(point - vec2(0.2, 0), vec2(0.27, 0.118)),
    limb(point, vec2(0.1, 0), vec2(-0.38, 0), 0.105, 0.028),
    0.02,
  )
  fins = min(
    limb(half, vec2(0.16, 0.07), vec2(0.03, 0.19), 0.04, 0.012),
    limb(half, vec2(-0.36, 0), vec2(-0.52, 0.085), 0.03, 0.014),
  )
  skin = rgb(0.9, 0.95, 1).mix(rgb(1.1, 0.58, 0.08), smoothstep(0.15, 0.75, @fullness))

  // The sucking disc on its head has slats like a blind's, and a dark stripe runs down each side.
  detail = smoothstep(0.045, 0.015, water.pixel)
  disc = water.coverage(oval(point - vec2(0.27, 0), vec2(0.14, 0.052)))
    * (0.15 + (0.3 + sin(point.x * 150) * 0.3) * detail)
  stripe =
    smoothstep(0.016, 0.006, abs(trunk + 0.028)) * smoothstep(0.15, 0.05, point.x) * detail * 0.6
  eye = water.coverage((half - vec2(0.36, 0.076)).length() - 0.017) * detail
  color = (skin * 0.72)
    .mix(skin, water.coverage(trunk))
    .mix(rgb(0.06, 0.04, 0.05), saturate(disc + stripe + eye))

  outline = min(trunk, fins)
  shadow = rgb(0, 0, 0).with_alpha(smoothstep(0.05 + water.pixel, 0, outline) * 0.65)
  shadow.mix(color.opaque(), water.coverage(outline))
}
