import test_tabs { BrowserTab, css, wait }
import ../viewer { lagoon_after, open_lagoon, opening_view, point_at, tap, top_of }

with test_tabs

const canvas = css("canvas")

// The lagoon is paused, with a lure in the middle that has been there long enough to have a label.
fn open_with_a_lure() -> BrowserTab {
  tab = open_lagoon()
  tab.press("l")
  wait(8s)
  tab.press("p")
  tab
}

// Zooms all the way out, so that the answer doesn't depend on where the camera has been.
fn find_lure(tab: BrowserTab) -> Vec2 {
  tab.press("0")
  top_of(tab, css(".interchange"))
}

test "a lure doesn't jump to the finger that's left after a pinch" {
  set_time_limit(8m)
  tab = open_with_a_lure()
  before = find_lure(tab)
  tab.finger_down(canvas, 200, 250)
  tab.finger_down(canvas, 400, 250, finger: 2)
  tab.finger_up(finger: 2)
  tab.finger_move(canvas, 180, 250)
  tab.finger_up()
  expect find_lure(tab) == before
}

test "two fingers leave a lure alone, however they come and go, and then one can tow it" {
  set_time_limit(8m)
  tab = open_with_a_lure()
  before = find_lure(tab)

  // The lure is at 400.
  for starts in [[400.0, 200.0], [200.0, 400.0], [200.0, 600.0]] {
    for (first_up, last_up) in [(1, 2), (2, 1)] {
      for slide in [0.0, 40.0] {
        for k, x in starts { tab.finger_down(canvas, x, 250, finger: k + 1) }
        tab.finger_move(canvas, starts[first_up - 1] + slide, 250, finger: first_up)
        tab.finger_up(finger: first_up)
        tab.finger_move(canvas, starts[last_up - 1] - slide, 250, finger: last_up)
        tab.finger_up(finger: last_up)
        expect find_lure(tab) == before
      }
    }
  }

  tab.finger_down(canvas, 400, 250)
  tab.finger_move(canvas, 460, 250)
  tab.finger_up()
  expect find_lure(tab).x.is_near(460, 1)
}

test "a right click drops no lure" {
  set_time_limit(8m)
  tab = open_lagoon()
  point_at(tab, vec2(9, 3))
  tab.right_click(canvas)
  expect tab.texts(css(".hint")) == ["Tap the water to lure the big animals together."]
}

test "a right click changes nothing, whatever it's on" {
  set_time_limit(8m)
  tab = open_lagoon()
  for _ in 0..3 { tab.press("l") }
  wait(8s)
  tab.press("p")
  var twin = lagoon_after(0s)
  for _ in 0..3 { twin.drop_lure(Vec2.zero()) }
  twin.run(8 * 60)

  // There are three lures, so dropping one would take a label away, just as lifting one would.
  places = [vec2(20, 9), Vec2.zero(), twin.remoras[0].at]
  expect places.map(at => picking.target_at(twin, opening_view, opening_view.pixel_of(at)))
    == [:water, :lure(2), :remora(0)]

  for place in places {
    point_at(tab, place)
    tab.right_click(canvas)
    expect tab.count(css(".interchange")) == 3 and tab.count(css(".passenger")) == 0
  }

  tap(tab, places[2])
  expect tab.count(css(".passenger")) == 1
}
