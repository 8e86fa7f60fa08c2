import shading { Vec2, vec2 }
import test_tabs { BrowserTab, css, wait }
import ../life/lagoon { Lagoon }
import ../viewer {
  camera_of, draw, halo_of, is_in_sight, lagoon_after, open_on_a_phone, panels_of, press_times,
  tap_with_a_finger,
}
import ./camera { Camera }
import ./state { Pace }

// A page that's riding along with a remora, and a twin of its lagoon.
data Outing { tab: BrowserTab, twin: Lagoon, id: Size }

// It's left paused at the opening. T goes through the remoras from Fig, whose id is 4.
fn set_out(width: Int, height: Int, lure: Vec2?, id: Size) -> Outing {
  tab = open_on_a_phone(width, height)
  var twin = lagoon_after(0s)
  for key in ["p", "n"] { tab.press(key) }
  if lure is some(pixel) {
    tap_with_a_finger(tab, F64(pixel.x), F64(pixel.y))
    twin.drop_lure(Camera { window: vec2(F32(width), F32(height)) }.place_under(pixel))
  }

  press_times(tab, "t", id - 3)
  tab.tap("Ride along")
  Outing { tab, twin, id }
}

fn Outing.pass(edit self, time: Duration, pace: Pace) {
  wait(time)
  @twin.run(time.ms() / 100 * 6 * (pace.rate.to_int() else panic("it's whole")))
}

fn Outing.camera(self) -> Camera { camera_of(@tab, @twin) }

fn Outing.shows_remora(self) -> Bool {
  camera = @camera()
  is_in_sight(halo_of(camera, @twin.remoras[@id].at), camera.window, panels_of(@tab))
}

// Looks every half second, from two seconds on.
fn Outing.expect_in_sight_for(edit self, time: Duration, pace: Pace) {
  @pass(1500ms, pace)
  for _ in 3..time.ms() / 500 {
    @pass(500ms, pace)
    expect @shows_remora()
  }
}

test "on an upright phone Fig stays in sight by the reef, and the view doesn't jump afterward"
    with test_tabs {
  set_time_limit(8m)
  var outing = set_out(390, 800, vec2(195, 700), 4)
  tab = outing.tab
  tab.press("p")
  outing.expect_in_sight_for(70s, :normal)

  tab.press("p")
  (fig, riding) = (outing.twin.remoras[4].at, outing.camera())
  tab.tap("Ride along")
  wait(1s)
  expect outing.camera() == riding and tab.attribute("Ride along", "aria-pressed") == "false"

  // Fig is drawn where the labels put it.
  draw(tab)
  pixel = riding.pixel_of(fig)
  expect tab.color_at(css("canvas"), F64(pixel.x), F64(pixel.y)).r > 170

  // The first drag is toward the ocean, and the second is back toward the lagoon.
  for (to, moved) in [(130.0, F32(0)), (170.0, F32(20))] {
    tab.finger_down(css("canvas"), 60, 150)
    tab.finger_move(css("canvas"), 60, to)
    tab.finger_up()
    wait(1s)
    expect (outing.camera().pixel_of(fig) - pixel - vec2(0, moved)).length() < 0.5
  }
}

test "Wick stays in sight on a sideways phone, and Nib on a short one, at any pace and on a trip"
    with test_tabs {
  set_time_limit(8m)
  (width, height, lure, name, id, time) = each<(Int, Int, Vec2?, Text, Size, Duration)>(
    (800, 390, vec2(700, 195), "Wick", 20, 42s),
    (375, 553, none, "Nib", 5, 114s),
  )
  (pace, is_sent) = each((Pace.normal, false), (Pace.fast, false), (Pace.fast, true))
  var outing = set_out(width, height, lure, id)
  tab = outing.tab
  expect tab.texts(css(".passenger h2")) == [name]
  if is_sent {
    press_times(tab, "h", 11)
    tab.press("g")
    outing.twin.send(id, 10)
    expect tab.is_visible("Bound for Olive")
  }

  tab.press(if pace is :fast { "f" } else { "p" })
  outing.expect_in_sight_for(if pace is :fast { time / 3 } else { time }, pace)
}
