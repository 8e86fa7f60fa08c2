// Which part of the lagoon the window shows.
import shading { Camera2d, Vec2, vec2 }
import ../life/places

const closest_zoom: F32 = 5

// The reef, and a little of the ocean beyond it.
const bounds: Vec2 = places.half_size * 1.28

// At a zoom of 1, the window shows about as much water as the lagoon has, but a tall one closes in
// so as not to be full of empty ocean. `window` is its size in the page's pixels.
pub data Camera { window: Vec2, center: Vec2 = Vec2.zero(), zoom: F32 = 1 }

pub fn Camera.pixels_per_meter(self) -> F32 {
  lagoon = places.half_size * 2.14
  by_area = (@window.x * @window.y / (lagoon.x * lagoon.y)).sqrt()
  max(by_area, @window.y / (lagoon.y * 1.1)) * @zoom
}

pub fn Camera.view(self) -> Camera2d {
  size = @window / @pixels_per_meter()
  Camera2d { top_left: @center - size / 2, size }
}

pub fn Camera.place_under(self, pixel: Vec2) -> Vec2 {
  @center + (pixel - @window / 2) / @pixels_per_meter()
}

pub fn Camera.pixel_of(self, place: Vec2) -> Vec2 {
  (place - @center) * @pixels_per_meter() + @window / 2
}

// The limits depend on the window, so this leaves a view that a pinch and a drag could reach. But a
// camera that's following a remora may need to stay out of bounds, and finds its own way from here.
pub fn Camera.resize(edit self, window: Vec2, is_following: Bool = false) {
  @window = window
  if is_following { return }
  @zoom_to(@zoom)
  @look_at(@center, Vec2.zero())
}

pub fn Camera.pan(edit self, pixels: Vec2) {
  @look_at(@center - pixels / @pixels_per_meter(), @overhang())
}

pub fn Camera.zoom_about(edit self, pixel: Vec2, factor: F32) {
  (anchor, before, widest) = (@place_under(pixel), @zoom, @widest_zoom())
  var overhang = @overhang()
  @zoom_to(@zoom * factor)

  // Zooming out takes up the overhang little by little, so it always ends on the same view.
  if @zoom < before and widest < before { overhang *= (@zoom - widest) / (before - widest) }
  @look_at(@center + anchor - @place_under(pixel), overhang)
}

pub fn Camera.zoom_to(edit self, zoom: F32) { @zoom = min(max(zoom, @widest_zoom()), closest_zoom) }

// As near to that as the bounds allow.
pub fn Camera.centered_on(self, place: Vec2) -> Camera {
  Camera { ..self, center: place.min(@slack()).max(-@slack()) }
}

// Shows a place at a pixel, even if that takes the view out of bounds.
pub fn Camera.put(edit self, place: Vec2, pixel: Vec2) { @center += place - @place_under(pixel) }

fn Camera.widest_zoom(self) -> F32 { @zoom / (bounds * 2 / @view().size).max_abs_component() }

// How far the center can be from the middle of the lagoon, with the view in bounds.
fn Camera.slack(self) -> Vec2 { (bounds - @view().size / 2).max(Vec2.zero()) }

// How far following a remora has left the view out of bounds. It can stay there, but can't go
// further.
fn Camera.overhang(self) -> Vec2 { @center - @centered_on(@center).center }

fn Camera.look_at(edit self, place: Vec2, overhang: Vec2) {
  @center =
    place.min(@slack() + overhang.max(Vec2.zero())).max(overhang.min(Vec2.zero()) - @slack())
}
