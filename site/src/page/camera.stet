// Which part of the lagoon the window shows.
import shading { Camera2d, Vec2, vec2 }
import ../life/places

// At a zoom of 1, the window shows about as much water as the lagoon has, whatever its shape.
// `window` is its size in the page's pixels.
pub data Camera { window: Vec2, center: Vec2 = Vec2.zero(), zoom: F32 = 1 }

fn Camera.pixels_per_meter(self) -> F32 {
  lagoon = places.half_size * 2.14
  (@window.x * @window.y / (lagoon.x * lagoon.y)).sqrt() * @zoom
}

pub fn Camera.view(self) -> Camera2d {
  size = @window / @pixels_per_meter()
  Camera2d { top_left: @center - size / 2, size }
}

pub fn Camera.place_under(self, pixel: Vec2) -> Vec2 {
  @center + (pixel - @window / 2) / @pixels_per_meter()
}

pub fn Camera.pixel_of(self, place: Vec2) -> Vec2 {
  (place - @center) * @pixels_per_meter() + @window / 2
}
