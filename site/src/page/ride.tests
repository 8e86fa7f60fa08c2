import shading { Vec2, vec2 }
import test_tabs { BoundingBox, BrowserTab, css, wait }
import ../life/lagoon { Lagoon }
import ../life/places
import ../viewer {
  camera_of, draw, halo_of, is_in_sight, lagoon_after, open_on_a_phone, panels_of, press_times,
  tap_with_a_finger,
}
import ./camera { Camera }
import ./state { Pace }

// A page that's riding along with a remora, and a twin of its lagoon.
data Outing { tab: BrowserTab, twin: Lagoon, id: Size }

// It's left paused at the opening. T goes through the remoras from Fig, whose id is 4.
fn set_out(width: Int, height: Int, lure: Vec2?, id: Size) -> Outing {
  tab = open_on_a_phone(width, height)
  var twin = lagoon_after(0s)
  for key in ["p", "n"] { tab.press(key) }
  if lure is some(pixel) {
    tap_with_a_finger(tab, F64(pixel.x), F64(pixel.y))
    twin.drop_lure(Camera { window: vec2(F32(width), F32(height)) }.place_under(pixel))
  }

  press_times(tab, "t", id - 3)
  tab.tap("Ride along")
  Outing { tab, twin, id }
}

fn Outing.pass(edit self, time: Duration, pace: Pace) {
  wait(time)
  @twin.run(time.ms() / 100 * 6 * (pace.rate.to_int() else panic("it's whole")))
}

fn Outing.camera(self) -> Camera { camera_of(@tab, @twin) }

fn Outing.shows_remora(self) -> Bool {
  camera = @camera()
  is_in_sight(halo_of(camera, @twin.remoras[@id].at), camera.window, panels_of(@tab))
}

// Looks every half second, from two seconds on.
fn Outing.expect_in_sight_for(edit self, time: Duration, pace: Pace) {
  @pass(1500ms, pace)
  for _ in 3..time.ms() / 500 {
    @pass(500ms, pace)
    expect @shows_remora()
  }
}

test "on an upright phone Fig stays in sight by the reef, and the view doesn't jump afterward"
    with test_tabs {
  set_time_limit(8m)
  var outing = set_out(390, 800, vec2(195, 700), 4)
  tab = outing.tab
  tab.press("p")
  outing.expect_in_sight_for(70s, :normal)

  tab.press("p")
  (fig, riding) = (outing.twin.remoras[4].at, outing.camera())
  tab.tap("Ride along")
  wait(1s)
  expect outing.camera() == riding and tab.attribute("Ride along", "aria-pressed") == "false"

  // Fig is drawn where the labels put it.
  draw(tab)
  pixel = riding.pixel_of(fig)
  expect tab.color_at(css("canvas"), F64(pixel.x), F64(pixel.y)).r > 170

  // The first drag is toward the ocean, and the second is back toward the lagoon.
  for (to, moved) in [(130.0, F32(0)), (170.0, F32(20))] {
    tab.finger_down(css("canvas"), 60, 150)
    tab.finger_move(css("canvas"), 60, to)
    tab.finger_up()
    wait(1s)
    expect (outing.camera().pixel_of(fig) - pixel - vec2(0, moved)).length() < 0.5
  }
}

test "Wick stays in sight on a sideways phone, and Nib on a short one, at any pace and on a trip"
    with test_tabs {
  set_time_limit(8m)
  (width, height, lure, name, id, time) = each<(Int, Int, Vec2?, Text, Size, Duration)>(
    (800, 390, vec2(700, 195), "Wick", 20, 42s),
    (375, 553, none, "Nib", 5, 114s),
  )
  (pace, is_sent) = each((Pace.normal, false), (Pace.fast, false), (Pace.fast, true))
  var outing = set_out(width, height, lure, id)
  tab = outing.tab
  expect tab.texts(css(".passenger h2")) == [name]
  if is_sent {
    press_times(tab, "h", 11)
    tab.press("g")
    outing.twin.send(id, 10)
    expect tab.is_visible("Bound for Olive")
  }

  tab.press(if pace is :fast { "f" } else { "p" })
  outing.expect_in_sight_for(if pace is :fast { time / 3 } else { time }, pace)
}

// ## Any ride

const windows = [
  (390, 800), (375, 553), (320, 480), (400, 400), (568, 320), (667, 375), (800, 390), (701, 481),
  (768, 1024), (1280, 800), (2560, 1080),
]

// The title, the card and the toolbar, much as style.css lays them out.
fn panels_in(window: Vec2, growth: F64) -> List<BoundingBox> {
  (right, bottom) = (F64(window.x), F64(window.y))
  card = if right <= 700 and right <= bottom {
    height = growth + (if bottom <= 620 { 173.0 } else { 213.0 })
    BoundingBox { x: 8, y: bottom - 70 - height, width: right - 16, height }
  } else {
    width = min(312, right / 2 - 32)
    height = growth + (if bottom <= 480 { 213.0 } else { 357.0 })
    BoundingBox { x: right - 8 - width, y: 8, width, height }
  }

  title = BoundingBox { x: 8, y: 8, width: 269 + growth / 2, height: 86 + growth / 4 }
  [title, card, BoundingBox { x: right / 2 - 170, y: bottom - 62, width: 340, height: 54 }]
}

// Each lasts a second. A remora that's bound for a place goes at up to a sprint in fast forward.
type Turn =
  | swim(x: i8, y: i8, speed: u8)
  | grow_card(u8)
  | zoom_in(u8)
  | trace_another(x: i8, y: i8)
  | resize(u8)

fn place_at(x: i8, y: i8) -> Vec2 { places.pull_inside(vec2(F32(x), F32(y)) / 2, 1.1) }

fn window_of(choice: u8) -> Vec2 {
  (width, height) = windows[Int(choice) % windows.size]
  vec2(F32(width), F32(height))
}

test "wherever a remora goes and whatever the panels do, a ride keeps it in sight and never lurches" (
  first_window: u8,
  turns: [Turn; 24],
) {
  frames = each(10, 60)
  seconds = 1 / F32(frames)
  var camera = Camera { window: window_of(first_window) }
  var remora = Vec2.zero(), goal = Vec2.zero(), speed: F32 = 0, growth = 0.0, frames_to_arrive = 0
  for k, turn in turns {
    match turn {
      :swim(x, y, share) => (goal, speed) = (place_at(x, y), 14.4 - F32(share) / 18)
      :grow_card(pixels) => growth = F64(pixels % 80)
      :zoom_in(tenths) => camera.zoom_about(camera.pixel_of(remora), 1 + F32(tenths) / 10)
      :trace_another(x, y) => (remora, goal) = (place_at(x, y), place_at(x, y))
      :resize(choice) => camera.window = window_of(choice)
    }

    if k == 0 or turn is :trace_another(_, _) | :resize(_) { frames_to_arrive = frames * 2 }
    panels = panels_in(camera.window, growth)
    for _ in 0..frames {
      (before, stride) = (copy camera, min(speed * seconds, (goal - remora).length()))
      remora += (goal - remora).normalize_or_zero() * stride
      camera.follow(remora, seconds)
      frames_to_arrive -= 1
      if frames_to_arrive > 0 { continue }
      expect is_in_sight(halo_of(camera, remora), camera.window, panels)

      // The view keeps pace with the remora, and otherwise moves by under two windows a second. In
      // the window that's square, a card that grows may have to shove it.
      gained = ((camera.center - before.center).length() - stride) * camera.pixels_per_meter()
      expect gained < camera.window.length() * 2 * seconds or camera.window.x == camera.window.y
    }
  }
}
