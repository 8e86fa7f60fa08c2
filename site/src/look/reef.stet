// The corals that ring the lagoon, and the ledges that hosts scratch on.
import shading {
  Quad, Rgb, Rgba, Vec2, abs, direction, floor, fract, mix, noise, random, rgb, saturate, sin,
  smoothstep, sqrt, vec2,
}
import ../life/places { Ledge, ledge_half_length }
import ./shapes { cell_at, limb, rough }
import ./water { Water, depth_at, downsun, reefward }

pub type Growth = brain | plate | knobs

pub data Coral { at: Vec2, radius: F32, growth: Growth, color: Rgb, seed: F32 }

const coral_colors: [Rgb; 7] = [
  rgb(1.3, 0.27, 0.25), rgb(1.3, 0.5, 0.14), rgb(0.62, 0.3, 0.66), rgb(0.85, 0.66, 0.25),
  rgb(1.3, 0.45, 0.5), rgb(0.16, 0.5, 0.36), rgb(0.3, 0.3, 0.62),
]

// Lone heads of coral that stand out in the lagoon.
const outcrops: [Vec2; 6] = [
  vec2(-6.5, -10.5), vec2(5.5, 10.8), vec2(-20, -0.5), vec2(20.5, 1.5), vec2(-11.5, 11),
  vec2(15, -10.5),
]

// The large ones come first, so that the small ones are drawn on top.
pub fn corals() -> List<Coral> {
  var found = List<Coral>()
  for k in 0..9000 {
    at = vec2(random(k * 2) - 0.5, random(k * 2 + 1) - 0.5) * places.half_size * 2.5
    if abs(reefward(at) - 1.075) < noise(at * 0.35) * 0.11 - 0.008 { found.push(coral(at, k, 1)) }
  }

  for k in 0..outcrops.size * 16 {
    spread = random(k + 500)
    at = outcrops[k % outcrops.size] + direction(F32(k) * 2.1) * spread.sqrt() * vec2(2, 1.4)
    found.push(coral(at, k, 1 - spread * 0.6))
  }

  found.sorted_by(each => -each.radius)
}

fn coral(at: Vec2, seed: Int, scale: F32) -> Coral {
  // Neighbors tend to be of one color, as colonies are.
  colony = (noise(at * 0.3 + 11) * 13 + random(seed + 60_000) * 1.7).to_int_clamped(0, 99)
  Coral {
    at,
    radius: (0.25 + random(seed + 70_000).powi(3) * 0.8) * scale,
    growth: Growth.all[seed % 3],
    color: coral_colors[colony % coral_colors.size],
    seed: random(seed + 80_000) * 90,
  }
}

pub fn Coral.quad(self) -> Quad { Quad.square(@at, @radius * 1.6) }

pub fn Coral.color_at(self, at: Vec2, water: Water) -> Rgba? {
  offset = (at - @at) / @radius
  shadow = smoothstep(1.2, 0.6, (offset - downsun * 0.3).length()) * 0.45
  if offset.length() > 1.15 { return shade(shadow) }

  relief = @relief_at(offset, water)
  out = offset.length() + (noise(offset * 2 + @seed) - 0.5) * 0.3 + (0.6 - relief) * 0.12
  dome = sqrt(saturate(1 - out * out))
  light = (0.4 + dome * 0.4 - offset.dot(downsun) * 0.25) * (0.5 + relief * 0.8)

  // At night the raised parts fluoresce, in slow waves.
  pulse = smoothstep(0.35, 0.8, noise(@at * 0.5 + water.time * 0.15))
  glow = @color * (water.sky.night * light * light * (0.05 + pulse * 0.7))
  over_shadow(
    water.submerge(@color * light, 0.06 + depth_at(@at) * 0.2) + glow,
    water.coverage((out - 0.95) * @radius),
    shadow,
  )
}

// The height of the coral's own pattern, from 0 to 1. It's smoothed away if it's too fine to draw.
fn Coral.relief_at(self, offset: Vec2, water: Water) -> F32 {
  point = offset * sqrt(@radius) + @seed
  relief = match @growth {
    :brain => 0.5 + 0.45 * sin(noise(point * 3.2) * 19)
    :plate =>
      fract(offset.length() * 2.6 + noise(point * 3) * 0.7) * 0.75 + noise(point * 16) * 0.35
    :knobs => 1.15 - cell_at(point * 4.2).to_center * 1.5
  }

  mix(relief, 0.55, smoothstep(0.02, 0.09, water.pixel))
}

fn shade(shadow: F32) -> Rgba { rgb(0, 0.008, 0.03).with_alpha(shadow) }

fn over_shadow(color: Rgb, coverage: F32, shadow: F32) -> Rgba {
  shade(shadow).mix(color.opaque(), coverage)
}

pub fn ledge_quad(ledge: Ledge) -> Quad { Quad.rectangle(ledge.at, vec2(10.5, 6.5), ledge.angle) }

// A ledge is a stack of warm, weathered slabs, crusted with barnacles.
pub fn ledge_color(ledge: Ledge, at: Vec2, water: Water) -> Rgba {
  height = ledge_height(ledge, at)
  sunward = ledge_height(ledge, at - downsun * 0.16)
  shadow = smoothstep(-0.35, 0.25, ledge_height(ledge, at - downsun * 0.45)) * 0.55

  slab = floor(height * 2.6)
  lip = smoothstep(0.3, 0, fract(height * 2.6)) * (height - sunward) * 3
  overhang = saturate(floor(sunward * 2.6) - slab)
  stone = rgb(0.36, 0.17, 0.11)
    .mix(rgb(1.15, 0.58, 0.3), saturate(slab * 0.25 + rough(at * 3.5) * 0.5 - 0.15))
  crust = cell_at(at * 4.5)
  barnacles = smoothstep(0.3, 0.18, crust.to_center) * smoothstep(0.5, 0.7, noise(at * 1.2))
  color =
    stone.mix(rgb(1, 0.93, 0.85), barnacles * crust.tone) * (0.85 + lip) * (1 - overhang * 0.5)
  over_shadow(water.submerge(color, 0.2 - saturate(height) * 0.1), water.coverage(-height), shadow)
}

// This is about the distance in from the ledge's outline, in meters.
fn ledge_height(ledge: Ledge, at: Vec2) -> F32 {
  half = direction(ledge.angle) * ledge_half_length
  (rough(at * 0.85) - 0.5) * 1.5 - limb(at, ledge.at - half, ledge.at + half, 1.35, 1.05)
}
