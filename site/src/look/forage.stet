// The sardines that sharks hunt, and the plankton that rays and the whale shark sieve. They're only
// scenery, so the GPU works out where each one is from the time alone.
import math { tau }
import shading {
  Quad, Rgba, Vec2, Vec3, abs, direction, exp, floor, fract, mix, random, rgb, saturate, sin,
  smoothstep, sqrt, vec2, vec3,
}
import ../life/places { Food }
import ./water { Water }

// `luck` is three random numbers from 0 to 1, which fix its place in its swarm.
pub data Morsel { luck: Vec3, is_in_first_patch: Bool }

pub fn morsels(count: Size) -> List<Morsel> {
  List.filled_by(count, k => Morsel {
    luck: vec3(random(k * 3), random(k * 3 + 1), random(k * 3 + 2)),
    is_in_first_patch: k % 2 == 0,
  })
}

// The middles of one food's two patches.
pub data Patches { first: Vec2, second: Vec2 }

pub fn Patches.of(food: Food, time: F32) -> Patches {
  Patches { first: places.patch_at(food, 0, time), second: places.patch_at(food, 1, time) }
}

fn Patches.home_of(self, morsel: Morsel) -> Vec2 {
  if morsel.is_in_first_patch { @first } else { @second }
}

// A school is a mill that swells and shrinks, and parts around any host that swims through it.
fn sardine_at(sardine: Morsel, patches: Patches, hosts: [Vec2], time: F32) -> Vec2 {
  sense: F32 = if sardine.is_in_first_patch { 1 } else { -1 }
  angle = sardine.luck.x * tau + time * sense * (0.85 - sardine.luck.y * 0.35)
  swell = 1 + sin(angle * 2 + time * 0.4) * 0.16 + sin(time * 0.9 + sardine.luck.z * 30) * 0.05
  var at =
    patches.home_of(sardine) + direction(angle) * ((0.5 + sqrt(sardine.luck.y) * 1.9) * swell)
  for host in hosts {
    away = at - host
    at += away / (away.length() + 0.35) * (exp(away.length() * -0.7) * (1.5 + sardine.luck.z))
  }

  at
}

pub fn sardine_quad(sardine: Morsel, patches: Patches, hosts: [Vec2], water: Water) -> Quad {
  at = sardine_at(sardine, patches, hosts, water.time)
  ahead = sardine_at(sardine, patches, hosts, water.time + 0.1)
  across = (ahead - at).normalize_or_zero() * (0.18 + sardine.luck.z * 0.07)
  Quad { center: at, across, down: across.perpendicular() * 0.4 }
}

// Their backs are dark, and their sides flash as they turn.
pub fn sardine_color(sardine: Morsel, uv: Vec2, water: Water) -> Rgba {
  side = uv.y * 2 - 1 + sin(water.time * 14 + sardine.luck.z * 60 + uv.x * 5) * (1 - uv.x) * 0.3
  width = max(0.62 - (uv.x - 0.62).powi(2) * 4.3, (0.24 - uv.x) * 2.2)
  flash = saturate(sin(sardine.luck.x * 12.6 + water.time * 1.3 + sardine.luck.y * 2)).powi(8)
  (rgb(0.005, 0.06, 0.15) * water.sky.light).mix(rgb(0.55, 0.85, 0.95), flash * 0.9)
    .with_alpha(water.coverage((abs(side) - width) * 0.07) * 0.9)
}

// A bloom is a slow spiral with three arms.
pub fn plankton_quad(speck: Morsel, patches: Patches, water: Water) -> Quad {
  arm = floor(speck.luck.x * 3) + (fract(speck.luck.x * 3) * 2 - 1).powi(3) * 0.5
  out = speck.luck.y.pow(0.7) * 4.2
  wobble = direction(water.time * 0.7 + speck.luck.z * 90) * (0.08 + speck.luck.z * 0.25)
  at = patches.home_of(speck)
    + direction(arm * (tau / 3) - out * 0.7 + water.time * 0.12) * out
    + wobble
  Quad.square(at, max(0.025 + speck.luck.z * 0.03, water.pixel * 1.2))
}

pub fn plankton_color(speck: Morsel, uv: Vec2, water: Water) -> Rgba {
  twinkle = mix(0.35, 1, saturate(sin(water.time * 2 + speck.luck.z * 400)))
  fade = smoothstep(1.1, 0.4, speck.luck.y) * smoothstep(0.5, 0.2, (uv - vec2(0.5, 0.5)).length())
  rgb(0.6, 1, 0.6)
    .mix(rgb(0.1, 1.2, 0.6), water.sky.night)
    .with_alpha(twinkle * fade * (0.6 + water.sky.night * 0.3))
}
