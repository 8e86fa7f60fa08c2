// The sand, the seagrass that grows on it, and the light that plays over both.
import math { tau }
import shading {
  Quad, Rgb, Rgba, Vec2, abs, direction, mix, noise, random, rgb, sin, smoothstep, sqrt, vec2,
}
import ../life/places
import ./shapes { rough }
import ./water { Water, depth_at, glow_color, reefward }

const meadow_radii: Vec2 = vec2(5, 3.9)
const blades_per_meadow = 2200

pub fn sand_color(at: Vec2, water: Water) -> Rgb {
  patches = rough(at * 0.45)
  ridges = sin(at.dot(vec2(5.5, 8.5)) + patches * 17 + noise(at * 1.6) * 2.5)
  grain = (noise(at * 23) - 0.5) * smoothstep(0.04, 0.01, water.pixel)
  sand =
    rgb(0.98, 0.95, 0.78) * (0.86 + ridges * 0.04 * noise(at * 0.3) + patches * 0.16 + grain * 0.1)

  rubble = smoothstep(0.11, 0.04, abs(reefward(at) - 1.1) + (patches - 0.5) * 0.14)
  ground = sand
    .mix(
      rgb(0.2, 0.36, 0.13),
      smoothstep(1.05, 0.45, meadow_distance(at) + (patches - 0.5) * 0.7) * 0.8,
    )
    .mix(rgb(0.1, 0.27, 0.27) * (0.3 + rough(at * 2.6) * 1.4), rubble * 0.8)
  water.submerge(ground, depth_at(at))
}

// This is 1 at the edge of the nearest meadow.
fn meadow_distance(at: Vec2) -> F32 {
  min(
    ((at - places.meadows[0]) / meadow_radii).length(),
    ((at - places.meadows[1]) / meadow_radii).length(),
  )
}

// `luck` is a random number from 0 to 1, which sets the blade's length, lean and color.
pub data Blade { root: Vec2, luck: F32 }

// The grass grows in tufts of five, which thin out toward a meadow's edge.
pub fn blades() -> List<Blade> {
  List.filled_by(blades_per_meadow * places.patch_count, k => {
    tuft = k / 5
    way = direction(random(tuft * 2) * tau)
    lobes = 0.55 + noise(way * 1.6 + F32(k / blades_per_meadow) * 9) * 0.95
    offset = way * (random(tuft * 2 + 1).pow(0.75) * lobes) * meadow_radii
    Blade { root: places.meadows[k / blades_per_meadow] + offset, luck: random(k + 9000) }
  })
}

pub fn Blade.quad(self, water: Water) -> Quad {
  swell = sin(water.time * 1.1 - @root.dot(vec2(0.5, 0.3)))
  lean = direction(@luck * 190) * 0.3 + vec2(0.32, -0.2) * (0.9 + swell * 0.7)
  Quad.stroke(@root, @root + lean * (0.8 + @luck * 0.7), 0.11)
}

pub fn Blade.color_at(self, uv: Vec2, water: Water) -> Rgba {
  curl = sin(uv.x * 4 + water.time * 1.4 + @luck * 50) * uv.x * 0.05
  distance = abs((uv.y - 0.5) * 0.22 - curl) - 0.034 * sqrt(max(1 - uv.x.powi(4), 0))
  green = rgb(0.03, 0.23, 0.06).mix(rgb(0.5, 0.66, 0.12), @luck * @luck) * mix(0.35, 1.1, uv.x)
  water.submerge(green, depth_at(@root) * 0.42)
    .with_alpha(water.coverage(distance) * smoothstep(0, 0.15, uv.x))
}

// Lights the floor. `shadow` is how much of the sun the animals block, from 0 to 1.
pub fn sunlit(floor: Rgb, at: Vec2, shadow: F32, water: Water) -> Rgb {
  outward = reefward(at)
  sparkle = water.caustics(at) * smoothstep(1.35, 1.1, outward) * (1 - shadow)
  glint = rgb(0.03, 0.04, 0.02) * water.sky.light + rgb(0.26, 0.1, 0.02) * water.sky.twilight
  lit = floor * (0.9 - shadow * 0.42) + (floor * rgb(1.1, 0.8, 0.5) + glint) * sparkle * 0.8
  foam = rgb(0.85, 0.97, 1) * water.sky.light + glow_color * (water.sky.night * 0.5)
  (lit * swell(at, outward, water)).mix(foam, surf(at, outward, water))
}

// A factor that brightens the crests of the waves, out in the ocean.
fn swell(at: Vec2, outward: F32, water: Water) -> F32 {
  if outward < 1.2 { return 1 }
  crests =
    sin(outward * 22 + water.time * 0.7 + rough(at * 0.22) * 8) * rough(at * 0.9 + water.time * 0.2)
  1 + crests * smoothstep(1.2, 1.4, outward) * 0.3
}

// Swells roll in from the ocean and break on the outside of the reef.
fn surf(at: Vec2, outward: F32, water: Water) -> F32 {
  zone = smoothstep(1.12, 1.19, outward) * smoothstep(1.27, 1.2, outward)
  if zone == 0 { return 0 }
  wave = 0.5 + 0.5 * sin(outward * 75 + water.time * 0.9 + noise(at * 0.3) * 7)
  smoothstep(0.55, 1.15, zone * (wave * 0.5 + rough(at * 2.4 + water.time * 0.15) * 0.75)) * 0.8
}
