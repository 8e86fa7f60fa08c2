// What the page's camera shows, read back from its labels.
import shading { Vec2, vec2 }
import test_tabs { BrowserTab, css, wait }
import ../life/cast { fig, mabel, nib, olive, wick }
import ../life/lagoon { Lagoon }
import ./camera { Camera }
import ./helpers {
  camera_of, draw, halo_of, is_in_sight, lagoon_after, open_on_a_phone, panels_of, pin_by_key,
  tap_with_a_finger, top_of, trace_by_key, traced_names,
}
import ./state { Pace }

with test_tabs

// ## Riding along

// A page that's riding along with a remora, and a twin of its lagoon.
data Outing { tab: BrowserTab, twin: Lagoon, id: Size }

// It's left paused at the opening.
fn set_out(width: Int, height: Int, lure: Vec2?, id: Size) -> Outing {
  tab = open_on_a_phone(width, height)
  var twin = lagoon_after(0s)
  for key in ["p", "n"] { tab.press(key) }
  if lure is some(pixel) {
    tap_with_a_finger(tab, F64(pixel.x), F64(pixel.y))
    twin.drop_lure(Camera { window: vec2(F32(width), F32(height)) }.place_under(pixel))
  }

  trace_by_key(tab, id)
  tab.tap("Ride along")
  Outing { tab, twin, id }
}

fn Outing.pass(edit self, time: Duration, pace: Pace) {
  wait(time)
  @twin.run(time.ms() / 100 * 6 * (pace.rate.to_int() else panic("it's whole")))
}

fn Outing.camera(self) -> Camera { camera_of(@tab, @twin) }

fn Outing.shows_remora(self) -> Bool {
  camera = @camera()
  is_in_sight(halo_of(camera, @twin.remoras[@id].at), camera.window, panels_of(@tab))
}

// Looks once a second, from two seconds on.
fn Outing.expect_in_sight_for(edit self, time: Duration, pace: Pace) {
  @pass(1s, pace)
  for _ in 1..time.ms() / 1000 {
    @pass(1s, pace)
    expect @shows_remora()
  }
}

test "on an upright phone Fig stays in sight by the reef, and the view doesn't jump afterward" {
  set_time_limit(8m)
  var outing = set_out(390, 800, vec2(195, 700), fig)
  tab = outing.tab
  tab.press("p")
  outing.expect_in_sight_for(70s, :normal)

  tab.press("p")
  (place, riding) = (outing.twin.remoras[fig].at, outing.camera())
  tab.tap("Ride along")
  wait(1s)
  expect outing.camera() == riding and tab.attribute("Ride along", "aria-pressed") == "false"

  // Fig is drawn where the labels put it.
  draw(tab)
  pixel = riding.pixel_of(place)
  expect tab.color_at(css("canvas"), F64(pixel.x), F64(pixel.y)).r > 170

  // The first drag is toward the ocean, and the second is back toward the lagoon.
  for (to, moved) in [(130.0, F32(0)), (170.0, F32(20))] {
    tab.finger_down(css("canvas"), 60, 150)
    tab.finger_move(css("canvas"), 60, to)
    tab.finger_up()
    wait(1s)
    expect (outing.camera().pixel_of(place) - pixel - vec2(0, moved)).length() < 0.5
  }
}

// It rides along for this much of the lagoon's time.
fn Outing.expect_in_sight_at_any_pace(edit self, time: Duration) {
  (pace, is_sent) = each((Pace.normal, false), (Pace.fast, false), (Pace.fast, true))
  if is_sent {
    pin_by_key(@tab, olive)
    @tab.press("g")
    @twin.send(@id, olive)
    expect @tab.is_visible("Bound for Olive")
  }

  @tab.press(if pace is :fast { "f" } else { "p" })
  @expect_in_sight_for(if pace is :fast { time / 3 } else { time }, pace)
}

test "on a sideways phone Wick stays in sight by the reef, in fast forward and on a trip too" {
  set_time_limit(8m)
  var outing = set_out(800, 390, vec2(700, 195), wick)
  expect traced_names(outing.tab) == ["Wick"]
  outing.expect_in_sight_at_any_pace(42s)
}

test "on a short phone Nib stays in sight with no lure, in fast forward and on a trip too" {
  set_time_limit(32m)
  var outing = set_out(375, 553, none, nib)
  expect traced_names(outing.tab) == ["Nib"]
  outing.expect_in_sight_at_any_pace(114s)
}

test "riding along eases over to another remora, and outlasts the wheel and a turn of the phone" {
  set_time_limit(8m)
  var outing = set_out(390, 800, none, fig)
  tab = outing.tab
  wait(3s)
  before = outing.camera()
  tab.press("t")
  outing.id = nib
  wait(100ms)
  on_the_way = outing.camera()
  wait(1900ms)
  whole_way = (outing.camera().center - before.center).length()
  expect outing.shows_remora() and (on_the_way.center - before.center).length() < whole_way / 2

  tab.point_at(css("canvas"), 380, 120)
  tab.scroll_by(css("canvas"), 0, -500)
  expect outing.shows_remora() and outing.camera().zoom > 2.1

  tab.resize(568, 320)
  wait(2s)
  expect outing.shows_remora() and tab.attribute("Ride along", "aria-pressed") == "true"
}

// ## Turning the phone

// The pixels across the 64 meters that a drag can show, going by Mabel's label in a centered view.
fn width_of_lagoon(tab: BrowserTab) -> F32 {
  (top_of(tab, css(".labels p", showing: "Mabel")).x - 400)
    / lagoon_after(0s).hosts[mabel].body.at.x * 64
}

test "a phone that's zoomed out and then turned shows the lagoon as large as it can be zoomed out to" {
  set_time_limit(8m)
  tab = open_on_a_phone(390, 800)
  for key in ["p", "0"] { tab.press(key) }
  pin_by_key(tab, mabel)
  tab.resize(800, 390)
  wait(100ms)
  expect width_of_lagoon(tab).is_near(629, 1)

  tab.finger_down(css("canvas"), 60, 200)
  tab.finger_move(css("canvas"), 100, 220)
  tab.finger_up()
  expect width_of_lagoon(tab).is_near(629, 1)
  tab.press("0")
  expect width_of_lagoon(tab).is_near(629, 1)
}

test "a fresh page that's turned has the view that it would have opened with" {
  set_time_limit(8m)
  tab = open_on_a_phone(390, 800)
  for key in ["p", "n"] { tab.press(key) }
  tab.resize(800, 390)
  wait(100ms)
  camera = camera_of(tab, lagoon_after(0s))
  expect camera.zoom.is_near(1, 0.005) and camera.center.length() < 0.05
}
