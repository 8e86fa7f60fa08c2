// The bright thread that shows one remora's journey, drawn like a line on a transit map.
import shading { Quad, Rgb, Rgba, Vec2, abs, exp, mix, rgb, sin, smoothstep, white }
import ../life/journey { Journey, Mark }
import ./shapes { limb }
import ./water { Water }

const thread_color: Rgb = rgb(1, 0.06, 0.36)
const sprint_color: Rgb = rgb(1, 0.95, 0.55)

// The halo is a ring of this radius, in meters, which swells and shrinks a little.
const halo_ring: F32 = 0.72
const halo_swell: F32 = 0.04

// How far the halo reaches, allowing for the width of its line. The camera keeps this much in
// sight, and the labels keep it clear.
pub const halo_radius: F32 = halo_ring + halo_swell + 0.09

// A ride is a solid line, a sprint is a bright one, and a swim is dotted. A stop is where the
// remora came aboard, and the halo rings the remora itself.
pub type Form = ride | sprint | swim | stop | halo

// `age` runs from 0 at the remora to 1 at the thread's far end.
pub data Stitch { form: Form, from: Vec2, to: Vec2, age: F32 }

pub fn stitches(journey: Journey, head: Vec2, now: Int) -> List<Stitch> {
  var all = List<Stitch>()
  for k, mark in journey.trail {
    (to, age) = (journey.trail.get(k + 1)?.at else head, age_of(mark, now))
    all.push(match mark.stage {
      :riding(_) => Stitch { form: :ride, from: mark.at, to, age }
      :sprinting => Stitch { form: :sprint, from: mark.at, to, age }
      :swimming => Stitch { form: :swim, from: mark.at, to: mark.at, age }
    })

    if k > 0 and mark.stage is :riding(_) and journey.trail[k - 1].stage is :sprinting {
      all.push(Stitch { form: :stop, from: mark.at, to: mark.at, age })
    }
  }

  all.push(halo(head))
  all
}

fn halo(at: Vec2) -> Stitch { Stitch { form: :halo, from: at, to: at, age: 0 } }

fn age_of(mark: Mark, now: Int) -> F32 { F32(now - mark.tick) / F32(journey.trail_ticks) }

// The thread grows with the zoom, but more slowly than the animals do.
fn half_width(water: Water) -> F32 { 0.025 + water.pixel * 1.1 }

pub fn Stitch.quad(self, water: Water) -> Quad {
  reach = half_width(water) * 9 + (if @form is :halo { halo_ring + halo_swell * 2 } else { 0 })
  Quad.square(@from.mix(@to, 0.5), (@to - @from).length() / 2 + reach)
}

// The color is premultiplied. Stitches are blended by keeping the brighter, so that they join with
// no bead where their glows overlap.
pub fn Stitch.color_at(self, at: Vec2, water: Water) -> Rgba {
  (width, to_line) = (half_width(water), limb(at, @from, @to, 0, 0))
  distance = match @form {
    :ride => to_line - width * mix(1.15, 0.6, @age)
    :sprint => to_line - width * 1.15
    :swim => to_line - width * 0.65
    :stop => abs(to_line - width * 2.9) - width * 0.7
    :halo => abs(to_line - halo_ring - sin(water.time * 4) * halo_swell) - width * 0.6
  }

  color = match @form {
    :sprint => sprint_color
    :stop | :halo => white
    else => thread_color.mix(white, smoothstep(-width * 0.3, -width * 1.3, distance) * 0.35)
  }

  glow = exp(max(distance, 0) / width * -0.75) * smoothstep(width * 5, width * 2, distance) * 0.3
  (thread_color.opaque() * glow).mix(color.opaque(), water.coverage(distance))
    * smoothstep(1, 0.55, @age)
}
