import test_tabs { BrowserTab, css, wait }
import ../life/cast { domino, flint, mantilla, pip, zephyr }
import ./camera { Camera }
import ./helpers {
  color_at, detailed_hosts, dominos_back, drag, draw, figs_place, is_lime, lagoon_after, landmark,
  open_lagoon, open_with_fig, opening_view, pin_by_key, point_at, press_times, shows_float, tap,
  top_of,
}

with test_tabs

const canvas = css("canvas")

// The lagoon is paused, with a lure in the middle that has been there long enough to have a label.
fn open_with_a_lure() -> BrowserTab {
  tab = open_lagoon()
  tab.press("l")
  wait(8s)
  tab.press("p")
  tab
}

// Zooms all the way out, so that the answer doesn't depend on where the camera has been.
fn find_lure(tab: BrowserTab) -> Vec2 {
  tab.press("0")
  top_of(tab, css(".interchange"))
}

test "a lure doesn't jump to the finger that's left after a pinch" {
  set_time_limit(8m)
  tab = open_with_a_lure()
  before = find_lure(tab)
  tab.finger_down(canvas, 200, 250)
  tab.finger_down(canvas, 400, 250, finger: 2)
  tab.finger_up(finger: 2)
  tab.finger_move(canvas, 180, 250)
  tab.finger_up()
  expect find_lure(tab) == before
}

test "two fingers leave a lure alone, however they come and go, and then one can tow it" {
  set_time_limit(8m)
  tab = open_with_a_lure()
  before = find_lure(tab)

  // The lure is at 400.
  for starts in [[400.0, 200.0], [200.0, 400.0], [200.0, 600.0]] {
    for (first_up, last_up) in [(1, 2), (2, 1)] {
      for slide in [0.0, 40.0] {
        for k, x in starts { tab.finger_down(canvas, x, 250, finger: k + 1) }
        tab.finger_move(canvas, starts[first_up - 1] + slide, 250, finger: first_up)
        tab.finger_up(finger: first_up)
        tab.finger_move(canvas, starts[last_up - 1] - slide, 250, finger: last_up)
        tab.finger_up(finger: last_up)
        expect find_lure(tab) == before
      }
    }
  }

  tab.finger_down(canvas, 400, 250)
  tab.finger_move(canvas, 460, 250)
  tab.finger_up()
  expect find_lure(tab).x.is_near(460, 1)
}

test "a right click drops no lure" {
  set_time_limit(8m)
  tab = open_lagoon()
  point_at(tab, vec2(9, 3))
  tab.right_click(canvas)
  expect tab.texts(css(".hint")) == ["Tap the water to lure the big animals together."]
}

test "a right click changes nothing, whatever it's on" {
  set_time_limit(8m)
  tab = open_lagoon()
  press_times(tab, "l", 3)
  wait(8s)
  tab.press("p")
  var twin = lagoon_after(0s)
  for _ in 0..3 { twin.drop_lure(Vec2.zero()) }
  twin.run(8 * 60)

  // There are three lures, so dropping one would take a label away, just as lifting one would.
  places = [vec2(20, 9), Vec2.zero(), twin.remoras[pip].at]
  expect places.map(at => picking.target_at(twin, opening_view, opening_view.pixel_of(at)))
    == [:water, :lure(2), :remora(pip)]

  for place in places {
    point_at(tab, place)
    tab.right_click(canvas)
    expect tab.count(css(".interchange")) == 3 and tab.count(css(".passenger")) == 0
  }

  tap(tab, places[2])
  expect tab.count(css(".passenger")) == 1
}

// ## A held finger

// The hint shows until the first lure is dropped.
fn has_dropped_a_lure(tab: BrowserTab) -> Bool {
  tab.texts(css(".hint")) != ["Tap the water to lure the big animals together."]
}

fn touch(tab: BrowserTab, pixel: Vec2) { tab.finger_down(canvas, F64(pixel.x), F64(pixel.y)) }

fn hold_for(tab: BrowserTab, pixel: Vec2, time: Duration) {
  touch(tab, pixel)
  wait(time)
  tab.finger_up()
}

test "on a phone, a finger held on a manta's rider pins the manta's label, until the next tap" {
  set_time_limit(8m)
  tab = open_lagoon()
  tab.resize(390, 800)
  wait(100ms)
  (phone, start) = (Camera { window: vec2(390, 800) }, lagoon_after(100ms))
  rider = start.remoras_on(mantilla)[0]
  pixel = phone.pixel_of(start.remoras[rider].at)
  expect picking.target_at(start, phone, pixel) == :remora(rider)

  hold_for(tab, pixel, 600ms)
  expect detailed_hosts(tab) == ["Mantilla"]
  expect not has_dropped_a_lure(tab) and not tab.is_visible(css(".passenger"))

  wait(1s)
  manta = phone.pixel_of(lagoon_after(1700ms).hosts[mantilla].body.at)
  expect top_of(tab, css(".labels p", showing: "Mantilla")).x.is_near(manta.x, 0.2)

  hold_for(tab, phone.pixel_of(vec2(3, 11)), 100ms)
  expect has_dropped_a_lure(tab) and detailed_hosts(tab).is_empty()
}

test "it takes half of the viewer's second at any pace, and pins the host that was there at first" {
  set_time_limit(8m)
  tab = open_lagoon()
  tab.press(each("p", "f"))
  pin_by_key(tab, flint)
  expect picking.host_by_circle(lagoon_after(1500ms), dominos_back()) != domino

  touch(tab, opening_view.pixel_of(dominos_back()))
  wait(490ms)
  expect detailed_hosts(tab) == ["Flint"]
  wait(20ms)
  expect detailed_hosts(tab) == ["Domino"]
  tab.finger_up()
  expect detailed_hosts(tab) == ["Domino"] and not has_dropped_a_lure(tab)

  tab.press("h")
  expect detailed_hosts(tab) == ["Sickle"]
}

test "a drag, a pinch or an interrupted touch pins nothing, but a finger that trembles does" {
  set_time_limit(8m)
  tab = open_lagoon()
  tab.press("p")
  pixel = opening_view.pixel_of(dominos_back())
  (x, y) = (F64(pixel.x), F64(pixel.y))
  for upset in ["drag", "pinch", "interruption", "tremble"] {
    touch(tab, pixel)
    wait(300ms)
    match upset {
      "drag" => for to in [x + 30, x] { tab.finger_move(canvas, to, y) }
      "pinch" => {
        tab.finger_down(canvas, x + 5, y, finger: 2)
        tab.finger_up(finger: 2)
      }
      "interruption" => tab.cancel_touch()
      else => tab.finger_move(canvas, x + 2, y)
    }

    wait(1s)
    expect detailed_hosts(tab).size == if upset == "tremble" { 1 } else { 0 }
    if upset != "interruption" { tab.finger_up() }
  }

  expect not has_dropped_a_lure(tab)
}

test "a quick tap on a host, a long press on a lure or on water, and a held mouse pin nothing" {
  set_time_limit(8m)
  tab = open_lagoon()
  tab.press("p")
  (back, water) = (dominos_back(), vec2(9, 3))
  for (place, time, has_lure) in [(back, 400ms, true), (back, 1s, false), (water, 1s, true)] {
    touch(tab, opening_view.pixel_of(place))
    wait(time)
    expect detailed_hosts(tab).is_empty()
    tab.finger_up()
    draw(tab)
    expect detailed_hosts(tab).is_empty() and shows_float(tab, place) == has_lure
  }

  point_at(tab, back)
  tab.pointer_down()
  wait(1s)
  tab.pointer_up()
  draw(tab)
  expect detailed_hosts(tab).is_empty() and shows_float(tab, back)
}

// ## Sending a remora

const open_water: Vec2 = vec2(-9, 3)

fn slide(tab: BrowserTab, to: Vec2) {
  pixel = opening_view.pixel_of(to)
  tab.finger_move(canvas, F64(pixel.x), F64(pixel.y))
}

fn destination(tab: BrowserTab) -> Text? { tab.texts(css(".trip b")).first() }

test "a drag from the traced remora draws a line, and sends it if it's let go on another host" {
  set_time_limit(8m)
  tab = open_with_fig()
  expect picking.host_by_circle_or_rider(
    lagoon_after(0s),
    opening_view,
    opening_view.pixel_of(open_water),
  ) is none
  (before, halfway) = (landmark(tab), figs_place().mix(open_water, 0.5))
  point_at(tab, figs_place())
  tab.pointer_down()
  point_at(tab, open_water)
  draw(tab)
  expect is_lime(color_at(tab, halfway))
  tab.pointer_up()
  draw(tab)
  expect not is_lime(color_at(tab, halfway)) and not shows_float(tab, open_water)
  expect destination(tab) is none and landmark(tab) == before

  drag(tab, figs_place(), dominos_back())
  expect destination(tab) == "Bound for Domino" and landmark(tab) == before
  drag(tab, figs_place(), lagoon_after(0s).hosts[zephyr].body.at)
  expect destination(tab) == "Bound for Domino"
}

test "a finger sends it too, even after a pause, unless the drag is pinched, cut short or outlived" {
  set_time_limit(8m)
  tab = open_with_fig()
  for upset in ["none", "pause", "interruption", "next remora", "pinch"] {
    touch(tab, opening_view.pixel_of(figs_place()) + vec2(12, 12))
    if upset == "pause" { wait(1s) }
    slide(tab, dominos_back())
    match upset {
      "pinch" => {
        tab.finger_down(canvas, 100, 250, finger: 2)
        tab.finger_up(finger: 2)
      }
      "interruption" => tab.cancel_touch()
      "next remora" => tab.press("t")
      else => {}
    }

    if upset != "interruption" { tab.finger_up() }
    expect destination(tab) == if upset is "none" | "pause" { "Bound for Domino" } else { none }
    tab.press("escape")
    tap(tab, figs_place())
  }

  tab.press("escape")
  expect not has_dropped_a_lure(tab)
}

test "a drag from any other remora pans, and one from a lure over the traced one tows it" {
  set_time_limit(8m)
  tab = open_lagoon()
  tab.press("p")
  tap(tab, open_water)
  tap(tab, figs_place())
  drag(tab, open_water, figs_place())
  drag(tab, figs_place(), dominos_back())
  draw(tab)
  expect destination(tab) is none and shows_float(tab, dominos_back())

  tab.press("x")
  tab.press("n")
  wait(1s)
  (before, other) = (landmark(tab), lagoon_after(0s).remoras[pip].at)
  drag(tab, other, other + vec2(2, 0))
  expect destination(tab) is none and landmark(tab).x > before.x + 20
}

test "sending a remora doesn't stop the camera from riding along" {
  set_time_limit(8m)
  tab = open_with_fig()
  tab.click("Ride along")
  drag(tab, figs_place(), dominos_back())
  expect destination(tab) == "Bound for Domino"
    and tab.attribute("Ride along", "aria-pressed") == "true"
}
