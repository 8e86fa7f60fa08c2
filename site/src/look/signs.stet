// What's drawn on the water about the traced remora's next move. Signs give their own light and
// have a dark edge, so they look the same by day and by night.
import math { tau }
import shading { Quad, Rgb, Rgba, Vec2, abs, modulo, rgb, sin, smoothstep, vec2, white }
import ../life/lagoon { Lagoon }
import ../life/lookout
import ../life/remora
import ../rules/sprint
import ./shapes { limb }
import ./water { Water }

const go_color: Rgb = rgb(0.58, 1, 0.045)

// `range` rings the remora, and `spot` is one that it could leap for. `meeting` is where it expects
// its sprint to end. `destination` rings a host, and `bearing` leads to that ring, which may be out
// of sight. `drag` is the viewer's line from the remora, and `choice` rings the host at its end.
pub type Form = range | spot | meeting | destination | bearing | drag | choice

// Where a drag from the traced remora has got to, and the host that letting go would send it to.
pub data Aim { at: Vec2, host: Size? }

// A line runs from `at` to `to`, and any other sign has both at its middle.
pub data Sign { form: Form, at: Vec2, to: Vec2, radius: F32 }

fn circle(form: Form, at: Vec2, radius: F32) -> Sign { Sign { form, at, to: at, radius } }

pub fn of_remora(lagoon: Lagoon, id: Size) -> List<Sign> {
  at = lagoon.remoras[id].at
  decimeters = sprint.range_in_decimeters(lagoon.manifest.passengers[id].energy)
  var signs: List<Sign> = [circle(:range, at, F32(decimeters) / 10)]

  if lagoon.destination_of(id) is some(host) {
    ring = ring_round(:destination, lagoon, host)
    if (at - ring.at).length() > ring.radius {
      edge = ring.at + (at - ring.at).normalize_or_zero() * ring.radius
      signs.push(Sign { form: :bearing, at: edge, to: at, radius: 0 })
    }

    signs.push(ring)
  }

  for spot in lookout.catchable_spots(lagoon, id) {
    signs.push(circle(:spot, remora.place_of(lagoon.hosts[spot.host], spot), 0.45))
  }

  if lookout.meeting_place(lagoon, id) is some(place) { signs.push(circle(:meeting, place, 0.3)) }
  signs
}

pub fn of_drag(lagoon: Lagoon, id: Size, aim: Aim) -> List<Sign> {
  line = Sign { form: :drag, at: lagoon.remoras[id].at, to: aim.at, radius: 0 }
  if aim.host is some(host) and lagoon.host_of(id) != host {
    [line, ring_round(:choice, lagoon, host)]
  } else {
    [line]
  }
}

fn ring_round(form: Form, lagoon: Lagoon, host: Size) -> Sign {
  body = lagoon.hosts[host].body
  circle(form, body.at, body.species.radius * 1.35)
}

// Half the width of a stroke. Like the thread's, it grows with the zoom, but slowly.
fn half_width(water: Water) -> F32 { 0.02 + water.pixel * 0.9 }

pub fn Sign.quad(self, water: Water) -> Quad {
  reach = @radius + half_width(water) * 12
  if @form is :bearing | :drag { Quad.stroke(@at, @to, reach) } else { Quad.square(@at, reach) }
}

// The color is premultiplied.
pub fn Sign.color_at(self, at: Vec2, water: Water) -> Rgba {
  (width, offset) = (half_width(water), at - @at)
  to_ring = abs(offset.length() - @radius)
  match @form {
    :range => inked(to_ring - width * 0.7, white, water) * (0.38 - water.sky.night * 0.2)
    :spot => {
      pulse = 0.6 + sin(water.time * 6) * 0.12
      glow = smoothstep(@radius + width * 3, 0, offset.length()) * pulse
      dot = inked(offset.length() - 0.07 - width * 1.3, go_color.mix(white, 0.25), water)
      dot + go_color.opaque() * (glow * (1 - dot.a))
    }
    :meeting => {
      (corner, arm) = (offset.abs(), @radius + width * 2)
      inked(limb(corner, Vec2.zero(), vec2(arm, arm) * 0.7, width, width), white, water)
    }
    :destination => {
      // Four arrowheads circle the ring, and point in at the host.
      turn = modulo(offset.y.atan2(offset.x) - water.time * 0.6, tau / 4) - tau / 8
      (across, out) = (abs(turn) * offset.length(), offset.length() - @radius)
      arrowhead = max((across * 1.4 - out) * 0.58, out - width * 9)
      inked(min(to_ring - width * 1.2, arrowhead), go_color, water)
    }
    :bearing => {
      gap = abs(modulo(offset.length(), width * 12) - width * 6) - width * 3
      inked(max(limb(at, @at, @to, width, width) + width * 0.3, gap), go_color, water) * 0.8
    }
    :drag => inked(limb(at, @at, @to, width, width * 1.6), go_color, water)
    :choice => inked(to_ring - width * 0.8, go_color, water)
  }
}

// A shape in one color with a dark edge, given the distance to its outline.
fn inked(distance: F32, color: Rgb, water: Water) -> Rgba {
  edge = rgb(0, 0, 0).with_alpha(water.coverage(distance - half_width(water)) * 0.75)
  edge.mix(color.opaque(), water.coverage(distance))
}
