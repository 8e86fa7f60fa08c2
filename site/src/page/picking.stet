// What a pointer is pointing at.
import shading { Vec2 }
import ../life/lagoon { Lagoon }
import ./camera { Camera }

// A fingertip covers this many pixels each way, so it hits small things from that far off.
const fingertip: F32 = 20

pub type Target = lure(id: Int) | water

pub fn target_at(lagoon: Lagoon, camera: Camera, pixel: Vec2) -> Target {
  at = camera.place_under(pixel)
  reach = max(fingertip / camera.pixels_per_meter(), 0.9)
  if lagoon.lures.last_where(lure => (lure.at - at).length() < reach) is some(lure) {
    return :lure(lure.id)
  }

  :water
}
