// The water and its light, which color everything else.
import shading { Rgb, Vec2, exp, mix, noise, rgb, saturate, smoothstep, vec2 }
import ../life/places
import ./shapes { cell_at, rough }
import ./sky { Sky }

// The way that shadows fall.
pub const downsun: Vec2 = vec2(0.6, 0.8)

// The light that plankton give off at night.
pub const glow_color: Rgb = rgb(0.08, 0.9, 1)

// The conditions in one frame. `pixel` is the width of a pixel in meters.
pub data Water { time: F32, pixel: F32, sky: Sky }

// How much of a pixel a shape covers, given the pixel's distance from its outline.
pub fn Water.coverage(self, distance: F32) -> F32 { saturate(0.5 - distance / (@pixel * 1.3)) }

// Like `places.outwardness`, but with the wobbles of a real reef.
pub fn reefward(at: Vec2) -> F32 {
  places.outwardness(at) + (noise(at * 0.16 + 40) - 0.5) * 0.13
}

// This is 0 at the surface, 1 in the middle of the lagoon, and more in the ocean outside.
pub fn depth_at(at: Vec2) -> F32 {
  outward = reefward(at)
  basin = smoothstep(1.1, 0.45, outward) * (0.3 + rough(at * 0.13 + 7.3) * 1.35)
  0.2 + basin * 0.8 + smoothstep(1.14, 1.42, outward) * 2.4
}

// How a surface looks from above when it's this deep. Water takes the red out of light first, and
// adds a blue of its own.
pub fn Water.submerge(self, color: Rgb, depth: F32) -> Rgb {
  clarity = (rgb(-5.6, -1.25, -0.6) * depth).map(exp)
  blue = rgb(0, 0.1, 0.22).mix(rgb(0.002, 0.025, 0.11), smoothstep(0.5, 2.4, depth))
  (color * clarity * exp(depth * -0.3) + blue * (1 - exp(depth * -1.6))) * @sky.light
}

// How far the waves overhead seem to shift what's below them, in meters.
pub fn Water.ripple(self, at: Vec2) -> Vec2 {
  drift = vec2(0.31, 0.17) * @time
  vec2(noise(at * 0.7 + drift), noise(at * 0.7 - drift + 19)) - 0.5
}

// The net of bright lines that waves focus sunlight into, from 0 to about 1.
pub fn Water.caustics(self, at: Vec2) -> F32 {
  warped = at + @ripple(at) * 1.1 + @ripple(at * 2.7) * 0.25
  coarse = cell_at(warped * 0.62, @time * 0.7)
  fine = cell_at(warped.rotate(vec2(0.9, 0.7)), @time * -0.9)
  lines = exp(coarse.to_wall * -11) * coarse.to_center * 1.3
    + exp(fine.to_wall * -9) * fine.to_center * 0.6
  lines * mix(0.25, 1.25, noise(at * 0.13 + vec2(0.05, 0.03) * @time))
}
