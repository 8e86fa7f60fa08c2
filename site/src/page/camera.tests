import shading { abs }

test "zooming keeps the place that's under the pointer" {
  var camera = Camera { window: vec2(800, 500) }
  pixel = vec2(500, 200)
  place = camera.place_under(pixel)
  camera.zoom_about(pixel, 3)
  expect camera.zoom == 3 and (camera.pixel_of(place) - pixel).length() < 0.1
}

test "the water follows a drag" {
  var camera = Camera { window: vec2(800, 500), zoom: 3 }
  camera.pan(vec2(60, -40))
  expect (camera.pixel_of(Vec2.zero()) - vec2(460, 210)).length() < 0.1
}

test "a phone can zoom out to the whole lagoon" {
  var camera = Camera { window: vec2(390, 800) }
  camera.zoom_about(vec2(0, 0), 0.01)
  expect places.half_size.x * 2 < camera.view().size.x < places.half_size.x * 3
}

test "the lagoon can't be lost" (moves: List<(i16, i16, u8)>) {
  var camera = Camera { window: vec2(800, 500) }
  for (x, y, scale) in moves {
    camera.pan(vec2(F32(x), F32(y)))
    camera.zoom_about(vec2(F32(x), F32(y)), F32(scale) / 64)
    expect places.outwardness(camera.center) < 1.5
  }
}

test "a phone opens on the lagoon, and not on the ocean round it" {
  expect Camera { window: vec2(390, 800) }.view().size.y < places.half_size.y * 2.4
}

test "out of bounds, a drag moves the water no further than the finger, and zooming out comes back" (
  start: (i8, i8),
  drags: List<(i8, i8)>,
) {
  var camera = Camera { window: vec2(390, 800), zoom: 2 }
  camera.put(vec2(F32(start.0), F32(start.1)) / 4, vec2(195, 200))
  for (x, y) in drags {
    (before, drag) = (copy camera, vec2(F32(x), F32(y)))
    camera.pan(drag)
    camera.zoom_about(vec2(100, 100), 1)
    moved = camera.pixel_of(before.center) - camera.window / 2
    expect moved.length() < drag.length() + 0.01
    expect camera.overhang().length() < before.overhang().length() + 0.001
  }

  while camera.zoom > camera.widest_zoom() * 1.001 {
    before = copy camera
    camera.zoom_about(camera.window / 2, 0.99)
    expect (camera.pixel_of(before.center) - camera.window / 2).length() < 20
  }

  expect camera.center.length() < 0.1
}

// One way or both, the view is within 32 by 19.84 meters of the middle. A way in which it can't be
// is centered. `give` is how many meters it may be out by.
fn is_within_limits(camera: Camera, give: F32) -> Bool {
  (half, off) = (camera.view().size / 2, camera.center.abs())
  (fits_x, fits_y) = (off.x + half.x < 32 + give, off.y + half.y < 19.84 + give)
  (fits_x or fits_y) and (fits_x or off.x <= abs(give)) and (fits_y or off.y <= abs(give))
}

type Side = Int where 200 <= it <= 3000
type Change = drag(i16, i16) | pinch(u8) | resize(Side, Side) | follow_to(i8, i8)

test "after any change of window the view is within its limits, and stays as it was if it can" (
  changes: List<Change>,
) {
  var camera = Camera { window: vec2(390, 800) }
  for change in changes {
    match change {
      :drag(x, y) => camera.pan(vec2(F32(x), F32(y)))
      :pinch(scale) => camera.zoom_about(vec2(50, 50), F32(scale) / 64)
      :follow_to(x, y) => camera.put(vec2(F32(x), F32(y)) / 5, vec2(100, 100))
      :resize(width, height) => {
        unmoved = Camera { ..camera, window: vec2(F32(width), F32(height)) }
        camera.resize(unmoved.window)
        expect is_within_limits(camera, 0.01)
        if is_within_limits(unmoved, -0.01) {
          expect camera.zoom == unmoved.zoom and (camera.center - unmoved.center).length() < 0.02
        }
      }
    }
  }
}
