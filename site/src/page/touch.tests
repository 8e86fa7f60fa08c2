import shading { vec2 }
import test_tabs { BrowserTab, css, wait }
import ../viewer { draw, is_thread, lagoon_after, open_on_a_phone, tap_with_a_finger }
import ./camera { Camera }

with test_tabs

fn paused_at(width: Int, height: Int, time: Duration) -> BrowserTab {
  tab = open_on_a_phone(width, height)
  wait(time)
  tab.press("p")
  tab
}

fn traced(tab: BrowserTab) -> List<Text> { tab.texts(css(".passenger h2")) }

test "a tap traces Burr from where Stop tracing appears, and the next tap there stops it" {
  set_time_limit(8m)
  tab = paused_at(390, 800, 89s)
  tap_with_a_finger(tab, 337, 532)
  expect traced(tab) == ["Burr"]

  draw(tab)
  (twin, phone) = (lagoon_after(89s), Camera { window: vec2(390, 800) })
  burr = twin.remoras.find_where(remora => remora.name == "Burr") else panic("it's in the cast")
  thread = twin.journeys[burr].trail
    .map(mark => phone.pixel_of(mark.at))
    .filter(pixel => 0 < pixel.x < 390)
  expect thread.any(pixel => is_thread(tab.color_at(css("canvas"), F64(pixel.x), F64(pixel.y))))

  button = tab.bounding_box("Stop tracing")
  tab.finger_down("Stop tracing", 337 - button.x, 532 - button.y)
  tab.finger_up()
  expect traced(tab).is_empty()
}

test "on a short phone, a tap traces Wick from where Stop tracing appears" {
  set_time_limit(8m)
  tab = paused_at(375, 553, 28s)
  tap_with_a_finger(tab, 326, 340)
  expect traced(tab) == ["Wick"]
}

test "a tap traces Wick from where Ride along appears, and only the next tap rides along" {
  set_time_limit(8m)
  tab = paused_at(667, 375, 20s)
  tap_with_a_finger(tab, 548, 203)
  expect traced(tab) == ["Wick"] and tab.attribute("Ride along", "aria-pressed") == "false"
  tab.tap("Ride along")
  expect tab.attribute("Ride along", "aria-pressed") == "true"
}
