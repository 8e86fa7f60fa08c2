// Which part of the lagoon the window shows.
import shading { Camera2d, Vec2, vec2 }
import ../life/places

const closest_zoom: F32 = 5
const following_zoom: F32 = 2

// The reef, and a little of the ocean beyond it.
const bounds: Vec2 = places.half_size * 1.28

// At a zoom of 1, the window shows about as much water as the lagoon has, but a tall one closes in
// so as not to be full of empty ocean. `window` is its size in the page's pixels.
pub data Camera { window: Vec2, center: Vec2 = Vec2.zero(), zoom: F32 = 1 }

pub fn Camera.pixels_per_meter(self) -> F32 {
  lagoon = places.half_size * 2.14
  by_area = (@window.x * @window.y / (lagoon.x * lagoon.y)).sqrt()
  max(by_area, @window.y / (lagoon.y * 1.1)) * @zoom
}

pub fn Camera.view(self) -> Camera2d {
  size = @window / @pixels_per_meter()
  Camera2d { top_left: @center - size / 2, size }
}

pub fn Camera.place_under(self, pixel: Vec2) -> Vec2 {
  @center + (pixel - @window / 2) / @pixels_per_meter()
}

pub fn Camera.pixel_of(self, place: Vec2) -> Vec2 {
  (place - @center) * @pixels_per_meter() + @window / 2
}

pub fn Camera.pan(edit self, pixels: Vec2) { @look_at(@center - pixels / @pixels_per_meter()) }

pub fn Camera.zoom_about(edit self, pixel: Vec2, factor: F32) {
  anchor = @place_under(pixel)
  widest_zoom = @zoom / (bounds * 2 / @view().size).max_abs_component()
  @zoom = min(max(@zoom * factor, widest_zoom), closest_zoom)
  @look_at(@center + anchor - @place_under(pixel))
}

// Closes in on a moving place, over a second or two.
pub fn Camera.follow(edit self, place: Vec2, seconds: F32) {
  pull = min(seconds * 3.5, 1)
  @zoom += max(following_zoom - @zoom, 0) * pull
  @look_at(@center.mix(place, pull))
}

fn Camera.look_at(edit self, place: Vec2) {
  slack = (bounds - @view().size / 2).max(Vec2.zero())
  @center = place.min(slack).max(-slack)
}
