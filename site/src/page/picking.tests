import shading { vec2 }
import ../life/cast { domino, kite, mabel }
import ../life/lagoon { bring_past, crowd, lone_rider, strand }
import ../life/lure { Lure }
import ./helpers { dominos_snout }

// A phone, zoomed out to the whole lagoon.
const far_view = Camera { window: vec2(390, 800), zoom: 0.28 }

test "on a phone, a tap on a remora that's circling a lure doesn't lift the lure" {
  var lagoon = lone_rider(0)
  at = lagoon.remoras[0].at
  lagoon.drop_lure(at + vec2(2.6, 0))
  expect target_at(lagoon, far_view, far_view.pixel_of(at)) == :remora(0)
}

// A float has a radius of 0.62 meters, and is drawn over the remoras and over any older float.
fn is_covered(at: Vec2, lures: [Lure]) -> Bool { lures.any(lure => (lure.at - at).length() < 0.63) }

test "at any zoom, a tap on the middle of something that shows picks that very thing" (
  seed: u8,
  drops: [(i8, i8); 3],
) {
  var lagoon = Lagoon(seed)
  for (x, y) in drops { lagoon.drop_lure(vec2(F32(x), F32(y)) / 40) }
  lagoon.run(300)
  camera = Camera { ..far_view, zoom: each(0.28, 1, 5) }

  for k, lure in lagoon.lures {
    if is_covered(lure.at, lagoon.lures[k + 1..]) { continue }
    expect target_at(lagoon, camera, camera.pixel_of(lure.at)) == :lure(lure.id)
  }

  for id, remora in lagoon.remoras {
    if is_covered(remora.at, lagoon.lures) { continue }
    expect target_at(lagoon, camera, camera.pixel_of(remora.at)) == :remora(id)
  }
}

test "a fingertip that just misses a lure or a remora still picks it, but one further off doesn't" {
  var lagoon = lone_rider(0)
  lagoon.drop_lure(vec2(0, 10))
  for (at, target) in [(vec2(0, 10), Target.lure(0)), (lagoon.remoras[0].at, Target.remora(0))] {
    pixel = far_view.pixel_of(at)
    expect target_at(lagoon, far_view, pixel + vec2(19, 0)) == target
    expect target_at(lagoon, far_view, pixel + vec2(21, 0)) == :water
  }
}

const near_view = Camera { window: vec2(800, 500), zoom: 2 }

fn pin_at(lagoon: Lagoon, at: Vec2) -> Size? {
  host_unless_on_a_lure(lagoon, near_view, near_view.pixel_of(at))
}

test "a held finger picks the topmost host, even on a lower one's rider, but not through a lure" {
  var lagoon = lone_rider(0)
  at = lagoon.remoras[0].at
  expect pin_at(lagoon, at) == domino
  for host in [mabel, kite] { bring_past(edit lagoon, host, 0.5, 0) }
  expect pin_at(lagoon, at) == mabel
  lagoon.drop_lure(at)
  expect pin_at(lagoon, at) is none
}

test "a finger on a rider that sticks out picks its host, and on a swimmer or open water, none" {
  var lagoon = lone_rider(0)
  crowd(edit lagoon, domino, 9)
  snout = dominos_snout(lagoon)
  expect host_by_circle(lagoon, snout) is none and pin_at(lagoon, snout) == domino

  strand(edit lagoon, 35, vec2(0, 8))
  expect pin_at(lagoon, vec2(0, 8)) is none and pin_at(lagoon, vec2(0, -8)) is none
}

test "a drag is from the traced remora within a fingertip of it, among neighbors, but not on a lure" {
  var lagoon = lone_rider(0)
  crowd(edit lagoon, domino, 9)
  pixel = far_view.pixel_of(lagoon.remoras[0].at)
  (near, far) = (pixel - vec2(19, 0), pixel - vec2(21, 0))
  expect target_at(lagoon, far_view, near) is :remora(neighbor) and neighbor != 0
  expect takes_hold_of(lagoon, far_view, near, 0) and not takes_hold_of(lagoon, far_view, far, 0)

  lagoon.drop_lure(lagoon.remoras[0].at)
  expect not takes_hold_of(lagoon, far_view, pixel, 0)
}

test "a drag ends on the topmost host, even under a lure" {
  var lagoon = lone_rider(0)
  for host in [mabel, kite] { bring_past(edit lagoon, host, 0.5, 0) }
  lagoon.drop_lure(vec2(0, 0))
  expect host_by_circle_or_rider(lagoon, near_view, near_view.pixel_of(vec2(0, 0))) == mabel
  expect host_by_circle_or_rider(lagoon, near_view, near_view.pixel_of(vec2(0, 5))) is none
}
