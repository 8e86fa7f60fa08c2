// A lure's float, and the scent that spreads from it.
import math { tau }
import shading {
  Quad, Rgba, Vec2, abs, direction, fract, modulo, rgb, sin, smoothstep, transparent,
}
import ../life/clock
import ../life/lure { Lure, float_radius, interchange_radius }
import ./water { Water, downsun }

const radius = float_radius

pub data Buoy { at: Vec2, age: F32, freshness: F32, reach: F32 }

pub fn Buoy.of(lure: Lure) -> Buoy {
  Buoy {
    at: lure.at,
    age: clock.to_seconds(lure.age),
    freshness: lure.freshness(),
    reach: lure.reach(),
  }
}

// The first ripple runs out as far as the scent does, and fades as it goes.
pub fn Buoy.scent_quad(self) -> Quad {
  Quad.square(@at, if @age < 3 { @reach + 1 } else { interchange_radius + 1 })
}

pub fn Buoy.scent_color(self, at: Vec2, water: Water) -> Rgba {
  (offset, distance) = (at - @at, (at - @at + water.ripple(at) * 0.5).length())
  splash = smoothstep(0.25, 0, abs(distance - @reach)) * smoothstep(2.7, 0, @age) * 0.8
  pulses =
    smoothstep(0.8, 1, sin(distance * 3.2 - @age * 2.6)) * smoothstep(5, 0.5, distance) * 0.28
  glow = smoothstep(4, 0, distance).powi(2) * 0.45

  // A ring of dashes marks the edge of the interchange.
  dashes = smoothstep(-0.2, 0.2, sin(offset.y.atan2(offset.x) * 48 - @age * 1.5))
  edge = water.coverage(abs(offset.length() - interchange_radius) - 0.03) * dashes * 0.45
  arrived = smoothstep(@reach + 0.1, @reach - 1, distance) * smoothstep(0, 0.05, @freshness)
  rgb(0.45, 1, 0.95)
    .with_alpha((splash + (pulses + glow + edge) * arrived) * (1 - water.sky.night * 0.55))
}

pub fn Buoy.float_quad(self) -> Quad { Quad.square(@at, radius * 2.2) }

// It's a red and white float, with a ring round it that runs down as the bait does.
pub fn Buoy.float_color(self, at: Vec2, water: Water) -> Rgba {
  offset = at - @at - direction(@age * 1.7) * 0.04
  (distance, turn) = (offset.length(), modulo(offset.x.atan2(-offset.y) / tau, 1))
  is_red = fract(turn * 4 + sin(@age * 0.6) * 0.3) < 0.5 or distance < radius * 0.36
  paint = if is_red { rgb(1, 0.09, 0.04) } else { rgb(1, 0.96, 0.88) }
  light = 0.85 - offset.dot(downsun) * 0.45 - smoothstep(radius * 0.6, radius, distance) * 0.2

  timer = water.coverage(abs(distance - radius * 1.45) - 0.06)
    * (if turn < @freshness { 1 } else { 0.18 })
  shadow = smoothstep(radius * 1.35, radius * 0.7, (offset - downsun * 0.15).length()) * 0.4
  transparent
    .mix(rgb(0, 0.02, 0.05).opaque(), shadow)
    .mix(rgb(1, 0.95, 0.8).opaque(), timer)
    .mix((paint * light).opaque(), water.coverage(distance - radius))
}
