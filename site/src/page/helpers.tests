// What the page's tests share: ways to open the lagoon, touch it and look at it.
import shading { Vec2, direction, vec2 }
import test_tabs { BoundingBox, BrowserTab, TestColor, css, open_blank_tab, wait }
import ../life/cast { domino, fig }
import ../life/lagoon { Lagoon }
import ./camera { Camera }

// The GPU is drawn in software, so the window is small, and is only drawn just before a look.
pub const opening_view = Camera { window: vec2(800, 500) }

// ## Opening the page

pub fn open_lagoon() -> BrowserTab { open_in(open_blank_tab(), 800, 500) }

pub fn open_on_a_phone(width: Int, height: Int) -> BrowserTab {
  tab = open_blank_tab()
  tab.add_touch_screen()
  open_in(tab, width, height)
}

pub fn open_on_a_laptop(frame_rate: Int = 10) -> BrowserTab {
  open_in(open_blank_tab(), 1280, 800, frame_rate: frame_rate)
}

fn open_in(tab: BrowserTab, width: Int, height: Int, frame_rate: Int = 10) -> BrowserTab {
  tab.add_gpu()
  tab.resize(width, height)
  tab.set_frame_rate(frame_rate)
  tab.set_gpu_drawing(false)
  tab.visit("/")
  tab
}

// The lagoon is paused and its hosts are named, so their labels only move when the camera does.
pub fn open_still_lagoon() -> BrowserTab {
  tab = open_lagoon()
  tab.press("p")
  tab.press("n")
  wait(100ms)
  tab
}

// It's paused at the opening, with Fig traced. Fig is riding Zephyr.
pub fn open_with_fig() -> BrowserTab {
  tab = open_still_lagoon()
  tap(tab, figs_place())
  tab
}

pub fn open_lagoon_at(time: Duration) -> BrowserTab {
  tab = open_lagoon()
  wait(time - 200ms)
  draw(tab)
  tab
}

// ## A twin of the page's lagoon

// The page's lagoon, worked out again, once this much time has passed.
pub fn lagoon_after(time: Duration) -> Lagoon {
  var twin = Lagoon.opening()
  twin.run(time.ms() / 100 * 6)
  twin
}

// The first time, in whole tenths of a second, at which something is true of the page's lagoon.
pub fn time_when(is_true: fn(Lagoon) -> Bool) -> Duration {
  var time = 300ms, twin = lagoon_after(300ms)
  while not is_true(twin) {
    twin.run(6)
    time += 100ms
  }

  time
}

// Where Fig is at the opening.
pub fn figs_place() -> Vec2 { lagoon_after(0s).remoras[fig].at }

// A patch of the whale shark that's clear of its riders, this long after the opening.
pub fn dominos_back(time: Duration = 0s) -> Vec2 {
  lagoon_after(time).hosts[domino].body.place_of(vec2(-2.4, 0))
}

// A place where a rider sticks out past the whale shark's circle.
pub fn dominos_snout(lagoon: Lagoon) -> Vec2 { lagoon.hosts[domino].body.place_of(vec2(3.45, 0.5)) }

// ## Keys, the mouse and fingers

pub fn press_times(tab: BrowserTab, key: Str, times: Int) {
  for _ in 0..times { tab.press(key) }
}

// H goes through the hosts in order. `from` is the one that's pinned already.
pub fn pin_by_key(tab: BrowserTab, host: Size, from: Size? = none) {
  press_times(tab, "h", if from is some(pinned) { host - pinned } else { host + 1 })
}

// At the opening, T begins with Fig and goes on through the remoras in order.
pub fn trace_by_key(tab: BrowserTab, id: Size) { press_times(tab, "t", id - fig + 1) }

pub fn point_at(tab: BrowserTab, place: Vec2) {
  pixel = opening_view.pixel_of(place)
  tab.point_at(css("canvas"), F64(pixel.x), F64(pixel.y))
}

pub fn tap(tab: BrowserTab, place: Vec2) {
  point_at(tab, place)
  tab.pointer_down()
  tab.pointer_up()
}

pub fn tap_with_a_finger(tab: BrowserTab, x: F64, y: F64) {
  tab.finger_down(css("canvas"), x, y)
  tab.finger_up()
}

pub fn drag(tab: BrowserTab, from: Vec2, to: Vec2) {
  point_at(tab, from)
  tab.pointer_down()
  point_at(tab, to)
  tab.pointer_up()
}

// ## Reading the labels and the panels

// The name on the card, if there's a card.
pub fn traced_names(tab: BrowserTab) -> List<Text> { tab.texts(css(".passenger h2")) }

// The destination, the time left and the outlook, if the card has a trip on it.
pub fn trip_of(tab: BrowserTab) -> List<Text> { tab.texts(css(".trip :is(b, small, p)")) }

// The names on the labels that give a host's details.
pub fn detailed_hosts(tab: BrowserTab) -> List<Text> { tab.texts(css(".labels p:has(small) b")) }

// The pixel that the whale shark's label hangs from.
pub fn landmark(tab: BrowserTab) -> Vec2 { top_of(tab, css(".labels p", showing: "Domino")) }

pub fn top_of(tab: BrowserTab, label: Str) -> Vec2 {
  box = tab.bounding_box(label)
  vec2(F32(box.x + box.width / 2), F32(box.y))
}

// Reads the page's camera back from where the hosts' labels are, so they have to be named. Some
// have been pushed aside, and this is the camera that the most of them agree on.
pub fn camera_of(tab: BrowserTab, twin: Lagoon) -> Camera {
  canvas = tab.bounding_box(css("canvas"))
  unmoved = Camera { window: vec2(F32(canvas.width), F32(canvas.height)) }
  tops = tab.bounding_boxes(css(".labels p:has(b)"))
    .map(box => vec2(F32(box.x + box.width / 2), F32(box.y)))
  anchors = twin.hosts.map(host => host.body.at + vec2(0, 0.6 + host.body.species.radius * 0.6))
  var best = unmoved, most = 0
  for j, first in anchors {
    for k, second in anchors[..j] {
      scale = (tops[j] - tops[k]).length() / (first - second).length()
      center = first - (tops[j] - unmoved.window / 2) / scale
      camera = Camera { ..unmoved, center, zoom: scale / unmoved.pixels_per_meter() }
      var agreeing = 0
      for id, top in tops {
        if (camera.pixel_of(anchors[id]) - top).length() < 0.3 { agreeing += 1 }
      }

      if agreeing > most { (best, most) = (camera, agreeing) }
    }
  }

  expect most >= 3
  best
}

pub fn panels_of(tab: BrowserTab) -> List<BoundingBox> { tab.bounding_boxes(css(".glass")) }

// The square round a remora and its halo.
pub fn halo_of(camera: Camera, remora: Vec2) -> BoundingBox {
  (corner, side) = (camera.pixel_of(remora - 0.85), F64(camera.pixels_per_meter() * 1.7))
  BoundingBox { x: F64(corner.x), y: F64(corner.y), width: side, height: side }
}

// Whether all of a box is in the window, and clear of these panels.
pub fn is_in_sight(box: BoundingBox, window: Vec2, panels: [BoundingBox]) -> Bool {
  box.x >= 0
    and box.x + box.width <= F64(window.x)
    and box.y >= 0
    and box.y + box.height <= F64(window.y)
    and not panels.any(panel => panel.overlaps(box))
}

// ## Looking at the picture

pub fn draw(tab: BrowserTab) {
  tab.set_gpu_drawing(true)
  wait(200ms)
  tab.set_gpu_drawing(false)
}

pub fn color_at(tab: BrowserTab, place: Vec2) -> TestColor {
  pixel = opening_view.pixel_of(place)
  tab.color_at(css("canvas"), F64(pixel.x), F64(pixel.y))
}

// How many of nine pixels, `gap` meters apart around a place, have a certain look.
pub fn count_near(tab: BrowserTab, place: Vec2, gap: F32, has_look: fn(TestColor) -> Bool) -> Int {
  var count = 0
  for k in 0..9 {
    if has_look(color_at(tab, place + vec2(F32(k % 3 - 1), F32(k / 3 - 1)) * gap)) { count += 1 }
  }

  count
}

pub fn colors_around(tab: BrowserTab, center: Vec2, radius: F32) -> List<TestColor> {
  List.filled_by(40, k => color_at(tab, center + direction(F32(k) * 0.157) * radius))
}

// How many of the pixels on a ring have a certain look.
pub fn count_around(
  tab: BrowserTab,
  center: Vec2,
  radius: F32,
  has_look: fn(TestColor) -> Bool,
) -> Int {
  colors_around(tab, center, radius).count(color => has_look(color))
}

pub fn shows_float(tab: BrowserTab, place: Vec2) -> Bool {
  color = color_at(tab, place)
  color.r > 200 and color.g < 110
}

// The color of a spot that glows, a destination's ring, and the line that a drag draws.
pub fn is_lime(color: TestColor) -> Bool { color.g > 200 and color.g > color.r + 20 > color.b + 40 }

pub fn is_thread(color: TestColor) -> Bool { color.r > 200 and color.g < 170 and color.b > color.g }
