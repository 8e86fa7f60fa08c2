import shading { vec2 }
import ../life/lagoon { lone_rider }

// A phone, zoomed out to the whole lagoon.
const far_view = Camera { window: vec2(390, 800), zoom: 0.28 }

test "on a phone, a tap on a remora that's circling a lure doesn't lift the lure" {
  var lagoon = lone_rider(0)
  at = lagoon.remoras[0].at
  lagoon.drop_lure(at + vec2(2.6, 0))
  expect target_at(lagoon, far_view, far_view.pixel_of(at)) == :remora(0)
}
