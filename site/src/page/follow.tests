import page { Rect }
import test_tabs { BoundingBox }
import ../life/places
import ./helpers { halo_of, is_in_sight }
import ./panels { rooms_between }

const windows = [
  (390, 800), (375, 553), (320, 480), (400, 400), (568, 320), (667, 375), (800, 390), (701, 481),
  (768, 1024), (1280, 800), (2560, 1080),
]

// The title, the card and the toolbar, much as style.css lays them out.
fn panels_in(window: Vec2, growth: F64) -> List<BoundingBox> {
  (right, bottom) = (F64(window.x), F64(window.y))
  card = if right <= 700 and right <= bottom {
    height = growth + (if bottom <= 620 { 173.0 } else { 213.0 })
    BoundingBox { x: 8, y: bottom - 70 - height, width: right - 16, height }
  } else {
    width = min(312, right / 2 - 32)
    height = growth + (if bottom <= 480 { 213.0 } else { 357.0 })
    BoundingBox { x: right - 8 - width, y: 8, width, height }
  }

  title = BoundingBox { x: 8, y: 8, width: 269 + growth / 2, height: 86 + growth / 4 }
  [title, card, BoundingBox { x: right / 2 - 170, y: bottom - 62, width: 340, height: 54 }]
}

fn rooms_in(window: Vec2, panels: [BoundingBox]) -> List<Area> {
  rects = panels.map(box => Rect { x: box.x, y: box.y, width: box.width, height: box.height })
  rooms_between(rects, window)
}

// Each lasts a second. A remora that's bound for a place goes at up to a sprint in fast forward.
type Turn =
  | swim(x: i8, y: i8, speed: u8)
  | grow_card(u8)
  | zoom_in(u8)
  | trace_another(x: i8, y: i8)
  | resize(u8)

fn place_at(x: i8, y: i8) -> Vec2 { places.pull_inside(vec2(F32(x), F32(y)) / 2, 1.1) }

fn window_of(choice: u8) -> Vec2 {
  (width, height) = windows[Int(choice) % windows.size]
  vec2(F32(width), F32(height))
}

// A card that grows by over two lines at once, or at all in the smallest windows, can land on the
// halo. Staying in sight then comes before moving smoothly.
fn may_shove(growth: F64, window: Vec2) -> Bool {
  growth > if max(window.x, window.y) <= 480 { 0.0 } else { 40.0 }
}

test "wherever a remora goes and whatever the panels do, the camera keeps it in sight and never lurches" (
  first_window: u8,
  turns: [Turn; 24],
) {
  frames = each(10, 60)
  seconds = 1 / F32(frames)
  var camera = Camera { window: window_of(first_window) }, follower = Follower {}
  var remora = Vec2.zero(), goal = Vec2.zero(), speed: F32 = 0, growth = 0.0, frames_to_arrive = 0
  for k, turn in turns {
    last_growth = growth
    match turn {
      :swim(x, y, share) => (goal, speed) = (place_at(x, y), 14.4 - F32(share) / 18)
      :grow_card(pixels) => growth = F64(pixels % 80)
      :zoom_in(tenths) => {
        rooms = rooms_in(camera.window, panels_in(camera.window, growth))
        zoom_in(edit camera, remora, rooms, 1 + F32(tenths) / 10)
      }
      :trace_another(x, y) => (remora, goal) = (place_at(x, y), place_at(x, y))
      :resize(choice) => camera.resize(window_of(choice), is_following: true)
    }

    if k == 0 or turn is :trace_another(_, _) | :resize(_) {
      (follower, frames_to_arrive) = (Follower {}, frames * 2)
    }

    panels = panels_in(camera.window, growth)
    rooms = rooms_in(camera.window, panels)
    for frame in 0..frames {
      (before, stride) = (copy camera, min(speed * seconds, (goal - remora).length()))
      remora += (goal - remora).normalize_or_zero() * stride
      follower.follow(edit camera, remora, rooms, seconds)
      frames_to_arrive -= 1
      if frames_to_arrive > 0 { continue }
      expect is_in_sight(halo_of(camera, remora), camera.window, panels)

      // The view keeps pace with the remora, and otherwise moves by under two windows a second.
      if frame == 0 and may_shove(growth - last_growth, camera.window) { continue }
      gained = ((camera.center - before.center).length() - stride) * camera.pixels_per_meter()
      expect gained < camera.window.length() * 2 * seconds
    }
  }
}
