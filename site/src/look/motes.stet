// Crumbs, bubbles, ripples and clouds of sand. They have no state of their own, since an event and
// its age say where each one is.
import math { tau }
import shading {
  Quad, Rgb, Rgba, Vec2, abs, direction, exp, noise, random, rgb, saturate, sin, smoothstep, vec2,
}
import ../life/clock
import ../life/event { Event }
import ../life/host { Host }
import ../life/lagoon { Lagoon }
import ./water { Water, glow_color }

pub const crumb_color: Rgb = rgb(1.3, 0.75, 0.2)
pub const foam_color: Rgb = rgb(0.9, 1, 1)
pub const sand_color: Rgb = rgb(0.78, 1, 0.88)

pub type Form = speck | ring | cloud

pub data Mote { form: Form, at: Vec2, radius: F32, color: Rgb, opacity: F32 }

pub fn Mote.quad(self, water: Water) -> Quad { Quad.square(@at, @radius + 0.1 + water.pixel * 2) }

pub fn Mote.color_at(self, at: Vec2, water: Water) -> Rgba {
  distance = (at - @at).length()
  coverage = match @form {
    // A speck is never so small that it falls between the pixels.
    :speck => water.coverage(distance - max(@radius, water.pixel * 1.1))
    :ring => water.coverage(abs(distance - @radius) - 0.03)
    :cloud => smoothstep(1, 0.1, distance / @radius + noise(at * 2.2 + @radius) * 0.4)
  }

  @color.with_alpha(coverage * @opacity)
}

pub fn of_events(lagoon: Lagoon) -> List<Mote> {
  var motes = List<Mote>()
  for event in lagoon.events {
    age = clock.to_seconds(lagoon.tick - event.tick)
    match event.kind {
      :bite(host, riders) => {
        add_sinking_crumbs(edit motes, event, age)
        for id in riders {
          add_served_crumbs(
            edit motes,
            lagoon.hosts[host],
            lagoon.remoras[id].at,
            age,
            event.tick + id * 97,
          )
        }
      }
      :rub => add_sand(edit motes, event, age)
      :leap => add_ripple(edit motes, event.at, age, foam_color)
      :wake => add_bubbles(edit motes, event, age)
      :stir(_) => {}
      :landing(id) => add_ripple(edit motes, lagoon.remoras[id].at, age, crumb_color)
    }
  }

  motes
}

// At night, a host leaves a trail of glowing plankton.
pub fn of_glowing_wakes(lagoon: Lagoon, night: F32) -> List<Mote> {
  var motes = List<Mote>()
  if night == 0 { return motes }
  for event in lagoon.events {
    :stir(across) = event.kind else continue
    age = clock.to_seconds(lagoon.tick - event.tick)
    fade = smoothstep(3, 1, age) * night
    motes.push(Mote {
      form: :cloud,
      at: event.at,
      radius: across.length() * 1.5,
      color: glow_color,
      opacity: fade * 0.03,
    })

    for k in 0..5 {
      at = event.at + across * spray(event, k).x + spray(event, k + 5) * (age * 0.3)
      twinkle = 0.6 + sin(age * 9 + F32(k * 2 + event.tick % 60)) * 0.4
      motes.push(Mote {
        form: :speck,
        at,
        radius: 0.03,
        color: glow_color,
        opacity: fade * twinkle,
      })
    }
  }

  motes
}

// A direction and a distance from 0 to 1 for one of an event's motes, which are the same in every
// frame.
fn spray(event: Event, number: Int) -> Vec2 {
  seed = event.tick * 64 + number * 2 + (event.at.x * 1000).to_int_clamped(-99_999, 99_999)
  direction(random(seed) * tau) * (0.2 + random(seed + 1) * 0.8)
}

fn add_sinking_crumbs(edit motes: List<Mote>, event: Event, age: F32) {
  for k in 0..6 {
    at = event.at + spray(event, k) * (1 - exp(age * -2.2)) * 1.3
    motes.push(Mote {
      form: :speck,
      at,
      radius: 0.05 - age * 0.01,
      color: crumb_color,
      opacity: smoothstep(2.6, 0.6, age),
    })
  }
}

// A rider's share streams back to it from its host's mouth.
fn add_served_crumbs(edit motes: List<Mote>, host: Host, rider: Vec2, age: F32, seed: Int) {
  for k in 0..2 {
    progress = age / (0.6 + random(seed + k) * 0.5)
    if progress >= 1 { continue }
    swerve = direction(host.body.heading).perpendicular() * (random(seed + k + 2) * 2 - 1)
    at = host.body.mouth().mix(rider, progress) + swerve * (sin(progress * tau / 2) * 0.8)
    motes.push(Mote { form: :speck, at, radius: 0.055, color: crumb_color, opacity: 1 })
  }
}

fn add_sand(edit motes: List<Mote>, event: Event, age: F32) {
  spread = 1 - exp(age * -1.3)
  opacity = smoothstep(0, 0.2, age) * smoothstep(3, 0.3, age) * 0.3
  for k in 0..4 {
    at = event.at
      + spray(event, k).normalize_or_zero() * (0.9 + spread * 2.2)
      + vec2(0.25, -0.15) * age
    motes.push(Mote { form: :cloud, at, radius: 0.7 + spread * 1.5, color: sand_color, opacity })
    grit = event.at + spray(event, k + 4) * (0.8 + spread * 3.5)
    motes.push(Mote {
      form: :speck,
      at: grit,
      radius: 0.04,
      color: sand_color,
      opacity: saturate(1.5 - age),
    })
  }
}

fn add_ripple(edit motes: List<Mote>, at: Vec2, age: F32, color: Rgb) {
  if age > 0.8 { return }
  motes.push(Mote {
    form: :ring,
    at,
    radius: 0.15 + (1 - exp(age * -5)) * 0.4,
    color,
    opacity: 0.8 - age,
  })
}

fn add_bubbles(edit motes: List<Mote>, event: Event, age: F32) {
  if age > 1.8 { return }
  fade = 1 - age / 1.8
  motes.push(Mote {
    form: :cloud,
    at: event.at,
    radius: 0.2 + age * 0.2,
    color: foam_color,
    opacity: fade * fade * 0.6,
  })

  at = event.at + spray(event, 0) * (age * 0.35)
  motes.push(Mote {
    form: :speck,
    at,
    radius: 0.02 + fade * 0.03,
    color: foam_color,
    opacity: fade,
  })
}
