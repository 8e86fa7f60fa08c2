// How the camera follows a remora while the viewer rides along, and keeps it where no panel hides
// it. `rooms` are the parts of the window that the panels leave clear.
import shading { Vec2, mix, vec2 }
import ../look/thread { halo_radius }
import ./area { Area }
import ./camera { Camera }

const following_zoom: F32 = 2

// The pixels that the halo leaves for a panel to grow into, so that the camera can ease away.
// Panels mostly grow taller.
const headroom: Vec2 = vec2(40, 80)

// By this time the camera has caught up from anywhere in the lagoon.
const seconds_to_arrive: F32 = 1.8

// It starts afresh for each remora and each size of window. `last_place` is where the remora was in
// the frame before.
pub data Follower { seconds: F32 = 0, last_place: Vec2? = none }

// Moves the camera on by a frame.
pub fn Follower.follow(edit self, edit camera: Camera, place: Vec2, rooms: [Area], seconds: F32) {
  room = best_room(rooms, camera)
  ease(edit camera, @last_place else place, place, room, min(seconds * 3.5, 1))
  (@seconds, @last_place) = (@seconds + seconds, place)
  if @seconds >= seconds_to_arrive { keep_in_sight(edit camera, place, rooms) }
}

// A zoom about anything but the remora could carry it out of sight.
pub fn zoom_in(edit camera: Camera, place: Vec2, rooms: [Area], factor: F32) {
  (pixel, closest) = (camera.pixel_of(place), closest_zoom_in(best_room(rooms, camera), camera))
  camera.zoom_to(min(camera.zoom * factor, max(closest, camera.zoom)))
  camera.put(place, pixel)
}

// Closes in on a remora that has swum from one place to another, by a share of the way.
fn ease(edit camera: Camera, from: Vec2, to: Vec2, room: Area, pull: F32) {
  was_at = camera.pixel_of(from)
  zoom = min(max(camera.zoom, following_zoom), closest_zoom_in(room, camera))
  camera.zoom_to(mix(camera.zoom, zoom, pull))

  // The view only leaves the remora off center, or shows more ocean than usual, where it has to.
  margin = headroom + halo_in(camera)
  wanted = room.nearest_pixel(camera.centered_on(to).pixel_of(to), margin)
  lagging = camera.pixel_of(to).mix(wanted, pull)

  // The camera lags, but the remora never strays into the margin, nor loses ground in leaving it.
  inside = room.nearest_pixel(lagging, margin)
  on_the_way = was_at.mix(room.nearest_pixel(was_at, margin), pull)
  camera.put(to, lagging.max(inside.min(on_the_way)).min(inside.max(on_the_way)))
}

// This only moves the camera if a panel has outgrown the headroom all at once.
fn keep_in_sight(edit camera: Camera, place: Vec2, rooms: [Area]) {
  pixel = camera.pixel_of(place)
  halo = min(halo_in(camera), largest_halo(best_room(rooms, camera)))
  camera.zoom_to(zoom_for_halo(camera, halo))
  in_sight = rooms
    .filter(room => largest_halo(room) >= halo)
    .map(room => room.nearest_pixel(pixel, vec2(halo, halo)))
  camera.put(place, in_sight.min_by(other => (other - pixel).length()) else pixel)
}

// If the panels cover everything, the window has to do.
fn best_room(rooms: [Area], camera: Camera) -> Area {
  rooms.max_by(room => roominess(room)) else Area.of_window(camera.window)
}

// A strip counts for less than a square of the same area.
fn roominess(room: Area) -> F32 {
  size = room.size_in_pixels()
  size.x * size.y * largest_halo(room)
}

// This and the next are the halo's radius in pixels.
fn largest_halo(room: Area) -> F32 {
  size = room.size_in_pixels()
  min(size.x, size.y) / 2
}

fn halo_in(camera: Camera) -> F32 { halo_radius * camera.pixels_per_meter() }

fn zoom_for_halo(camera: Camera, pixels: F32) -> F32 { camera.zoom * (pixels / halo_in(camera)) }

// The halo takes up at most two thirds of its room.
fn closest_zoom_in(room: Area, camera: Camera) -> F32 {
  zoom_for_halo(camera, largest_halo(room) * 2 / 3)
}
