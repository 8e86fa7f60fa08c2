// What a pointer is pointing at.
import shading { Vec2 }
import ../life/lagoon { Lagoon }
import ./camera { Camera }

// A fingertip covers this many pixels each way, so it hits small things from that far off.
const fingertip: F32 = 20

pub type Target = lure(id: Int) | remora(id: Size) | water

pub fn target_at(lagoon: Lagoon, camera: Camera, pixel: Vec2) -> Target {
  at = camera.place_under(pixel)
  reach = max(fingertip / camera.pixels_per_meter(), 0.9)
  if lagoon.lures.last_where(lure => (lure.at - at).length() < reach) is some(lure) {
    return :lure(lure.id)
  }

  nearest = nearest_remora(lagoon, at)
  if (lagoon.remoras[nearest].at - at).length() < reach { :remora(nearest) } else { :water }
}

fn nearest_remora(lagoon: Lagoon, at: Vec2) -> Size {
  var nearest: Size = 0
  for id, remora in lagoon.remoras {
    if (remora.at - at).length() < (lagoon.remoras[nearest].at - at).length() { nearest = id }
  }

  nearest
}

// The topmost host at a place.
pub fn host_at(lagoon: Lagoon, at: Vec2) -> Size? {
  lagoon.hosts.find_last_where(host => (host.body.at - at).length() < host.body.species.radius)
}
