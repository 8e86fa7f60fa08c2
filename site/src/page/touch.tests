import shading { vec2 }
import test_tabs { BrowserTab, css, wait }
import ../life/cast { burr }
import ./camera { Camera }
import ./helpers { draw, is_thread, lagoon_after, open_on_a_phone, tap_with_a_finger, traced_names }

with test_tabs

fn paused_at(width: Int, height: Int, time: Duration) -> BrowserTab {
  tab = open_on_a_phone(width, height)
  wait(time)
  tab.press("p")
  tab
}

test "a tap traces Burr from where Stop tracing appears, and the next tap there stops it" {
  set_time_limit(8m)
  tab = paused_at(390, 800, 89s)
  tap_with_a_finger(tab, 337, 532)
  expect traced_names(tab) == ["Burr"]

  draw(tab)
  (twin, phone) = (lagoon_after(89s), Camera { window: vec2(390, 800) })
  thread = twin.journeys[burr].trail
    .map(mark => phone.pixel_of(mark.at))
    .filter(pixel => 0 < pixel.x < 390)
  expect thread.any(pixel => is_thread(tab.color_at(css("canvas"), F64(pixel.x), F64(pixel.y))))

  button = tab.bounding_box("Stop tracing")
  tab.finger_down("Stop tracing", 337 - button.x, 532 - button.y)
  tab.finger_up()
  expect traced_names(tab).is_empty()
}

test "on a short phone, a tap traces Wick from where Stop tracing appears" {
  set_time_limit(8m)
  tab = paused_at(375, 553, 28s)
  tap_with_a_finger(tab, 326, 340)
  expect traced_names(tab) == ["Wick"]
}

test "a tap traces Wick from where Ride along appears, and only the next tap rides along" {
  set_time_limit(8m)
  tab = paused_at(667, 375, 20s)
  tap_with_a_finger(tab, 548, 203)
  expect traced_names(tab) == ["Wick"] and tab.attribute("Ride along", "aria-pressed") == "false"
  tab.tap("Ride along")
  expect tab.attribute("Ride along", "aria-pressed") == "true"
}

// Fig's card gets every button that it can have. It's bound for Domino, and Sickle is pinned.
fn fill_card(tab: BrowserTab) {
  if traced_names(tab).is_empty() { tab.press("t") }
  for key in ["h", "g", "h"] { tab.press(key) }
}

fn start_over(tab: BrowserTab) {
  for key in ["escape", "x"] { tab.press(key) }
}

fn card_of(tab: BrowserTab) -> (List<Text>, Int) {
  (tab.texts(css(".passenger")), tab.count(css("[aria-pressed=true]")))
}

// A mouse only ever presses what it came down on, so it's the model.
test "whichever button comes under a finger that's down, on the water or the card, it acts as a mouse" {
  set_time_limit(8m)
  (width, height) = each((390, 800), (800, 390))
  tab = paused_at(width, height, 0s)
  fill_card(tab)
  buttons = tab.bounding_boxes(css(".passenger button"))
  expect buttons.size == 4
  for button in buttons {
    // The middle of Ride along is just at its edge on the barer card, where a fingertip covers it.
    (x, y) = (button.x + button.width / 2, button.y + button.height - 3)
    for has_card in [false, true] {
      outcomes = [false, true].map(is_finger => {
        start_over(tab)
        if has_card { tab.press("t") }
        if is_finger {
          tab.finger_down(css("html"), x, y)
        } else {
          tab.point_at(css("html"), x, y)
          tab.pointer_down()
        }

        fill_card(tab)
        if is_finger { tab.finger_up() } else { tab.pointer_up() }
        card_of(tab)
      })

      expect outcomes[1] == outcomes[0]
    }
  }
}

test "after a touch on the water, a finger, the mouse and a key each press a button at once" {
  set_time_limit(8m)
  tab = paused_at(390, 800, 0s)
  tab.press("t")
  for (way, is_on) in [("finger", true), ("mouse", false), ("key", true)] {
    tab.finger_down(css("canvas"), 30, 300)
    tab.cancel_touch()
    match way {
      "finger" => tab.tap(css(".passenger footer svg"))
      "mouse" => tab.click("Ride along")
      else => tab.press_in("Ride along", "enter")
    }

    expect tab.attribute("Ride along", "aria-pressed") == "{is_on}"
  }
}
