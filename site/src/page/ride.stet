// How the camera rides along with a remora, and keeps it where no panel hides it.
import shading { Vec2, mix, vec2 }
import ./area { Area }
import ./camera { Camera }
import ./panels { Layout }

// How far the traced remora and its halo reach from its middle, in meters.
pub const halo_radius: F32 = 0.85

const following_zoom: F32 = 2

// The pixels that the halo leaves for a panel to grow into, so that the camera can ease away.
// Panels mostly grow taller.
const headroom: Vec2 = vec2(40, 80)

// By this time the camera has caught up from anywhere in the lagoon.
const seconds_to_arrive: F32 = 1.8

// A ride starts afresh for each remora and each size of window. `last_place` is where the remora
// was in the frame before.
pub data Ride { seconds: F32 = 0, last_place: Vec2? = none }

// A rectangle of the window, in pixels.
data Room { low: Vec2, high: Vec2 }

fn Room.of(area: Area) -> Room {
  low = vec2(F32(area.left), F32(area.top)) / 10
  Room { low, high: low + vec2(F32(area.width), F32(area.height)) / 10 }
}

// That of the largest halo that fits.
fn Room.radius(self) -> F32 { min(@high.x - @low.x, @high.y - @low.y) / 2 }

// A strip counts for less than a square of the same area.
fn Room.roominess(self) -> F32 { (@high.x - @low.x) * (@high.y - @low.y) * @radius() }

// One that's too small shrinks to its middle line.
fn Room.inset(self, pixels: Vec2) -> Room {
  middle = @low.mix(@high, 0.5)
  Room { low: (@low + pixels).min(middle), high: (@high - pixels).max(middle) }
}

fn Room.stretched_to(self, pixel: Vec2) -> Room {
  Room { low: @low.min(pixel), high: @high.max(pixel) }
}

fn Room.nearest(self, pixel: Vec2) -> Vec2 { pixel.max(@low).min(@high) }

fn halo_in(camera: Camera) -> F32 { halo_radius * camera.pixels_per_meter() }

fn zoom_for_halo(camera: Camera, pixels: F32) -> F32 { camera.zoom * (pixels / halo_in(camera)) }

// The halo takes up at most two thirds of its room.
fn closest_zoom_in(room: Room, camera: Camera) -> F32 {
  zoom_for_halo(camera, room.radius() * 2 / 3)
}

// If the panels cover everything, the window has to do.
fn best_room(layout: Layout) -> Room {
  Room.of(layout.rooms.max_by(area => Room.of(area).roominess()) else layout.window)
}

// Moves the camera on by a frame.
pub fn Ride.follow(edit self, edit camera: Camera, place: Vec2, layout: Layout, seconds: F32) {
  ease(edit camera, @last_place else place, place, best_room(layout), min(seconds * 3.5, 1))
  (@seconds, @last_place) = (@seconds + seconds, place)
  if @seconds >= seconds_to_arrive { keep_in_sight(edit camera, place, layout) }
}

// A zoom about anything but the remora could carry it out of sight.
pub fn zoom_in(edit camera: Camera, place: Vec2, layout: Layout, factor: F32) {
  (pixel, closest) = (camera.pixel_of(place), closest_zoom_in(best_room(layout), camera))
  camera.zoom_to(min(camera.zoom * factor, max(closest, camera.zoom)))
  camera.put(place, pixel)
}

// Closes in on a remora that has swum from one place to another, by a share of the way.
fn ease(edit camera: Camera, from: Vec2, to: Vec2, room: Room, pull: F32) {
  was_at = camera.pixel_of(from)
  zoom = min(max(camera.zoom, following_zoom), closest_zoom_in(room, camera))
  camera.zoom_to(mix(camera.zoom, zoom, pull))

  // The view only leaves the remora off center, or shows more ocean than usual, where it has to.
  stage = room.inset(headroom + halo_in(camera))
  wanted = stage.nearest(camera.centered_on(to).pixel_of(to))

  // The camera lags, but never lets the remora leave the stage, nor lose ground on its way there.
  leash = stage.stretched_to(was_at.mix(stage.nearest(was_at), pull))
  camera.put(to, leash.nearest(camera.pixel_of(to).mix(wanted, pull)))
}

// This only moves the camera if a panel has outgrown the headroom all at once.
fn keep_in_sight(edit camera: Camera, place: Vec2, layout: Layout) {
  (pixel, halo) = (camera.pixel_of(place), min(halo_in(camera), best_room(layout).radius()))
  camera.zoom_to(zoom_for_halo(camera, halo))
  in_sight = layout.rooms
    .map(area => Room.of(area))
    .filter(room => room.radius() >= halo)
    .map(room => room.inset(vec2(halo, halo)).nearest(pixel))
  camera.put(place, in_sight.min_by(other => (other - pixel).length()) else pixel)
}
