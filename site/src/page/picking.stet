// What a pointer is pointing at.
import shading { Vec2 }
import ../life/lagoon { Lagoon }
import ../life/lure { float_radius }
import ./camera { Camera }

// A fingertip covers this many pixels each way, so it hits small things from that far off.
const fingertip: F32 = 20

pub type Target = lure(id: Int) | remora(id: Size) | water

// In meters.
fn fingertip_reach(camera: Camera) -> F32 { max(fingertip / camera.pixels_per_meter(), 0.9) }

// The nearest thing in reach. A float covers the remoras and any older float, so it wins a tie.
pub fn target_at(lagoon: Lagoon, camera: Camera, pixel: Vec2) -> Target {
  at = camera.place_under(pixel)
  reach = fingertip_reach(camera)
  var nearest = Target.water, least = reach
  for id, remora in lagoon.remoras {
    distance = (remora.at - at).length()
    if distance < least { (nearest, least) = (:remora(id), distance) }
  }

  for lure in lagoon.lures {
    distance = (lure.at - at).length()
    to_float = max(distance - float_radius, 0)
    if distance < reach and to_float <= least { (nearest, least) = (:lure(lure.id), to_float) }
  }

  nearest
}

// To a pointer, a host is a circle round its middle. This is the topmost one at a place.
pub fn host_by_circle(lagoon: Lagoon, at: Vec2) -> Size? {
  lagoon.hosts.find_last_where(host => (host.body.at - at).length() < host.body.species.radius)
}

// A rider can stick out past its host's circle, and stands for it there.
pub fn host_by_circle_or_rider(lagoon: Lagoon, camera: Camera, pixel: Vec2) -> Size? {
  if host_by_circle(lagoon, camera.place_under(pixel)) is some(host) { return host }
  :remora(id) = target_at(lagoon, camera, pixel) else return none
  Size(try lagoon.host_of(id))
}

// The same, except that a lure hides any host that's under it.
pub fn host_unless_on_a_lure(lagoon: Lagoon, camera: Camera, pixel: Vec2) -> Size? {
  if target_at(lagoon, camera, pixel) is :lure(_) {
    none
  } else {
    host_by_circle_or_rider(lagoon, camera, pixel)
  }
}

// Whether a drag from here is from this remora. Its neighbors may be nearer, but a lure comes
// first.
pub fn takes_hold_of(lagoon: Lagoon, camera: Camera, pixel: Vec2, id: Size) -> Bool {
  (lagoon.remoras[id].at - camera.place_under(pixel)).length() < fingertip_reach(camera)
    and target_at(lagoon, camera, pixel) is not :lure(_)
}
