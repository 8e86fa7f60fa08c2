import shading { Vec2, round, vec2 }
import test_tabs { BrowserTab, becomes_true, css, role, wait }
import ../life/cast { mantilla, pip }
import ../life/lagoon { Lagoon }
import ./helpers {
  detailed_hosts, draw, lagoon_after, landmark, open_lagoon, open_on_a_laptop, open_still_lagoon,
  opening_view, panels_of, pin_by_key, press_times, shows_float, tap, time_when, top_of,
  traced_names, trip_of,
}

with test_tabs

fn tally_of(lagoon: Lagoon) -> Text {
  riding = lagoon.manifest.passengers.count(passenger => passenger.hold is :riding(_))
  "{riding} riding · {36 - riding} swimming · {lagoon.changes} changes"
}

test "the tally stands still in a pause, and runs three times as fast in fast forward" {
  set_time_limit(8m)
  tab = open_lagoon()
  wait(8s)
  expect tab.texts(css(".tally")) == [tally_of(lagoon_after(8s))]

  tab.click("Pause")
  wait(6s)
  expect tab.texts(css(".tally")) == [tally_of(lagoon_after(8s))]

  tab.press("f")
  wait(6s)
  expect tab.texts(css(".tally")) == [tally_of(lagoon_after(26s))]
  expect tab.texts(css("[aria-pressed=true]")).size == 1
}

const tally_at_twenty_seconds = "31 riding · 5 swimming · 21 changes"

test "a pause in fast forward ends at the normal pace" {
  set_time_limit(8m)
  tab = open_on_a_laptop()
  tab.press("f")
  for _ in 0..2 {
    wait(2s)
    tab.press("p")
  }

  for button in ["Pause", "Fast forward"] {
    expect tab.attribute(button, "aria-pressed") == "false"
  }

  wait(14s)
  expect tab.texts(css(".tally")) == [tally_at_twenty_seconds]
}

test "the lagoon keeps up with ten frames a second, but a slower frame only gains it a tenth" {
  set_time_limit(8m)
  (frame_rate, time) = each((10, 20s), (2, 100s))
  tab = open_on_a_laptop(frame_rate: frame_rate)
  wait(time)
  expect tab.texts(css(".tally")) == [tally_at_twenty_seconds]
}

test "T goes on through the cast, and from the last remora to the first" {
  set_time_limit(8m)
  tab = open_on_a_laptop()
  tab.press("p")
  press_times(tab, "t", 32)
  expect traced_names(tab) == ["Tag"]
  tab.press("t")
  expect traced_names(tab) == ["Pip"]
}

test "T begins with the remora that has had the most rides, or the first of several" {
  set_time_limit(8m)
  (time, name, leaders) = each((40s, "Limpet", 1), (50s, "Nib", 3))
  rides = lagoon_after(time).journeys.map(journey => journey.rides)
  expect rides.max() == 4 and rides.count(count => count == 4) == leaders

  tab = open_on_a_laptop()
  wait(time)
  for key in ["p", "t"] { tab.press(key) }
  expect traced_names(tab) == [name]
}

test "the hints lead from a lure to a thread and then to a trip, all by the keyboard" {
  set_time_limit(8m)
  tab = open_lagoon()
  expect tab.texts(css(".hint")) == ["Tap the water to lure the big animals together."]
  tab.press("l")
  expect tab.texts(css(".hint")) == ["Now tap a remora to trace its journey."]

  tab.press("t")
  first = traced_names(tab)
  expect first.size == 1
  expect tab.texts(css(".hint")) == ["Drag from {first[0]} to a host to send it there."]
  tab.press("h")
  tab.press("g")
  expect tab.count(css(".hint")) == 0
  tab.press("t")
  expect traced_names(tab) != first and tab.count(css(".hint")) == 0
  tab.press("escape")
  expect not tab.is_visible(css(".passenger"))
}

test "the hint about sending comes ahead of the one about lures, whenever a remora is traced" {
  set_time_limit(8m)
  tab = open_on_a_laptop()
  about_fig = "Drag from Fig to a host to send it there."
  tab.press("t")
  expect tab.texts(css(".hint")) == [about_fig]
  tab.press("escape")
  expect tab.texts(css(".hint")) == ["Tap the water to lure the big animals together."]
  tab.press("l")
  expect tab.count(css(".hint")) == 0
  tab.press("t")
  expect tab.texts(css(".hint")) == [about_fig]
}

test "a held Escape closes the help, and its first repeat stops the tracing and unpins the label" {
  set_time_limit(8m)
  tab = open_on_a_laptop()
  for key in ["t", "h", "g", "?"] { tab.press(key) }
  expect tab.is_visible(role(:dialog))
  tab.key_down("escape")
  expect not tab.is_visible(role(:dialog))
  expect traced_names(tab) == ["Fig"] and trip_of(tab)[0] == "Bound for Domino"
  expect detailed_hosts(tab) == ["Domino"]

  tab.key_repeat("escape")
  expect not tab.is_visible(css(".passenger")) and detailed_hosts(tab).is_empty()
}

test "README.md's example sends a remora, however soon it's begun" {
  set_time_limit(8m)
  tab = open_on_a_laptop()
  wait(each(0s, 8s))
  for key in ["p", "l", "t", "h", "h", "g"] { tab.press(key) }
  expect trip_of(tab)[..2] == ["Bound for Sickle", "60 s left"]
  tab.press("p")
  expect becomes_true(62s, () => trip_of(tab).is_empty())
  ending = tab.texts(css(".legs span"))[0]
  expect ending.starts_with("Reached Sickle in") or ending == "Gave up on Sickle"
}

test "the help opens and closes" {
  set_time_limit(8m)
  tab = open_lagoon()
  tab.click("Help")
  expect tab.has_text(role(:dialog), "Remoras cling to bigger animals")
  expect tab.has_text(role(:dialog), "Fast forward")
  expect tab.has_text(role(:dialog), "Shift with an arrow key tows the newest, and X lifts it out.")
  expect tab.has_text(role(:dialog), "Hold a finger on a host")
  expect tab.has_text(
    role(:dialog),
    "H pins it to each host in turn, and Escape or a tap unpins it.",
  )
  for words in [
    "glows green",
    "Drag from the traced remora to a host",
    "On the way it eats first",
    "Send the traced remora to the pinned host",
  ] {
    expect tab.has_text(role(:dialog), words)
  }

  tab.click("Dive in")
  expect not tab.is_visible(role(:dialog))
}

// Phones both ways up, with and without a browser's bars, and windows where the layout changes.
const windows = [
  (320, 568), (375, 553), (360, 700), (390, 844), (568, 320), (640, 360), (667, 375), (844, 390),
  (600, 600), (700, 699), (701, 481), (701, 561), (768, 1024),
]

test "in any window, the panels fit, and keep clear of each other and of the middle" {
  set_time_limit(8m)
  tab = open_lagoon()
  tab.click("Trace a remora")
  expect_panels_to_fit(tab)
}

test "the panels fit with a button that sends the remora, and with a trip on the card" {
  set_time_limit(32m)
  tab = open_lagoon()

  // These make for the longest lines that the card has.
  time = time_when(
    twin => twin.hosts[mantilla].is_fed_up()
      and twin.host_of(pip) is some(host)
      and host != mantilla
  )
  wait(time)
  tab.press("p")
  tap(tab, lagoon_after(time).remoras[pip].at)
  pin_by_key(tab, mantilla)
  expect tab.is_visible("Send to Mantilla")
  expect_panels_to_fit(tab)
  tab.press("g")
  expect tab.texts(css(".outlook")) == ["Mantilla is off to a ledge"]
  expect_panels_to_fit(tab)
}

fn expect_panels_to_fit(tab: BrowserTab) {
  for (width, height) in windows {
    tab.resize(width, height)
    (right, bottom) = (F64(width), F64(height))
    boxes = panels_of(tab)
    expect boxes.size == 3 and not tab.overflows_horizontally(css(".passenger"))
    expect tab.count(css(".trip")) == 0 or not tab.overflows_horizontally(css(".trip"))
    for k, box in boxes {
      expect box.x >= 0 and box.y >= 0
      expect box.x + box.width <= right and box.y + box.height <= bottom
      expect not boxes[..k].any(other => other.overlaps(box))

      // The toolbar drops a lure in the middle, and it needs this much room to be seen.
      across = max(box.x - right / 2, right / 2 - box.x - box.width)
      down = max(box.y - bottom / 2, bottom / 2 - box.y - box.height)
      expect max(across, down) >= 20
    }
  }
}

test "the arrow keys look around after a click on the toolbar" {
  set_time_limit(8m)
  tab = open_still_lagoon()
  tab.press("+")
  tab.click("Trace a remora")
  before = landmark(tab)
  tab.press("left")
  expect (landmark(tab) - before - vec2(80, 0)).length() < 1
}

// Where each key that looks around puts the landmark. They end with the view that they began with.
fn tour_by_keys(tab: BrowserTab) -> List<Vec2> {
  ["+", "left", "up", "right", "down", "-"].map(key => {
    tab.press(key)
    landmark(tab).map(round)
  })
}

test "the keys look around in the same way, whichever button has the focus" {
  set_time_limit(8m)
  tab = open_still_lagoon()
  tab.press("t")
  tour = tour_by_keys(tab)
  for k in 1..tour.size { expect (tour[k] - tour[k - 1]).length() >= 49 }

  buttons = Control.all.map(control => Text(control.label)) + ["Stop tracing", "Ride along"]
  expect tab.count(css("button")) == buttons.size
  for button in buttons {
    tab.focus(button)
    expect tour_by_keys(tab) == tour
  }
}

test "holding P leaves the lagoon paused" {
  set_time_limit(8m)
  tab = open_lagoon()
  tab.key_down("p")
  tab.key_repeat("p")
  tab.key_up("p")
  expect tab.attribute("Pause", "aria-pressed") == "true"
}

test "a key that's held works its control just once" {
  set_time_limit(8m)
  tab = open_lagoon()
  for control in Control.all {
    before = tab.screen()
    tab.key_down(control.keys)
    once = tab.screen()
    tab.key_repeat(control.keys)
    tab.key_up(control.keys)
    expect once != before and tab.screen() == once
  }

  // A second lure would only show once it had a count of its own.
  tab.click("Dive in")
  wait(4s)
  expect tab.count(css(".interchange")) == 1
}

test "on a phone that's held sideways, the card leaves the middle of the window clear" {
  set_time_limit(8m)
  tab = open_lagoon()
  tab.resize(667, 375)
  tab.click("Trace a remora")
  expect tab.bounding_box(css(".passenger")).x > 667.0 / 2
}

test "the help opens at its top, even where it has to scroll" {
  set_time_limit(8m)
  tab = open_lagoon()
  for (width, height) in [(360, 640), (667, 375), (800, 500)] {
    tab.resize(width, height)
    tab.press("?")
    wait(500ms)
    expect tab.bounding_box(css(".help h2")).y > tab.bounding_box(role(:dialog)).y
    tab.press("escape")
    expect not tab.is_visible(role(:dialog))
  }
}

test "at 1280 by 800, the help shows all of its text, its keys and its button without scrolling" {
  set_time_limit(8m)
  tab = open_lagoon()
  tab.resize(1280, 800)
  tab.press("?")
  wait(500ms)
  help = tab.bounding_box(role(:dialog))
  expect help.x >= 0 and help.x + help.width <= 1280 and help.y >= 0 and help.y + help.height <= 800

  // A heading, two paragraphs, seven tips, thirteen keys with their labels, and the button.
  parts = tab.bounding_boxes(css(".help :is(h2, p, li, dt, dd, button)"))
  expect parts.size == 37
  for k, part in parts {
    expect part.x >= help.x and part.x + part.width <= help.x + help.width
    expect part.y >= help.y and part.y + part.height <= help.y + help.height
    expect not parts[..k].any(other => other.overlaps(part))
  }
}

// Which of these places have a float drawn on them.
fn floats_among(tab: BrowserTab, places: [Vec2]) -> List<Vec2> {
  draw(tab)
  places.filter(place => shows_float(tab, place))
}

test "Shift and an arrow tow the newest lure and X lifts it, while a button has the focus" {
  set_time_limit(8m)
  tab = open_still_lagoon()
  tab.focus("Fast forward")
  before = landmark(tab)
  tab.press("l")
  press_times(tab, "shift+right", 3)
  tab.press("l")
  press_times(tab, "shift+up", 2)
  (first, second) = (vec2(3, 0), vec2(0, -2))
  places = [first, second, Vec2.zero()]
  expect floats_among(tab, places) == [first, second] and landmark(tab) == before

  tab.key_down("x")
  for _ in 0..3 { tab.key_repeat("x") }
  tab.key_up("x")
  expect floats_among(tab, places) == [first]

  press_times(tab, "x", 2)
  expect floats_among(tab, places).is_empty() and tab.is_focused("Fast forward")
}

test "a held arrow keeps towing, a meter at a time, and stops short of the reef" {
  set_time_limit(8m)
  tab = open_lagoon()
  tab.press("l")
  wait(8s)
  tab.press("p")
  middle = top_of(tab, css(".interchange"))
  tab.key_down("shift")

  // A drag stops at the same places, which are four fifths of the way to the reef.
  for (key, repeats, end) in [
    ("left", 4, vec2(-5, 0)), ("right", 29, vec2(20, 0)), ("left", 19, vec2(0, 0)),
    ("down", 1, vec2(0, 2)), ("up", 19, vec2(0, -12.4)),
  ] {
    tab.key_down(key)
    for _ in 0..repeats { tab.key_repeat(key) }
    tab.key_up(key)
    towed = (top_of(tab, css(".interchange")) - middle) / opening_view.pixels_per_meter()
    expect (towed - end).length() < 0.05
  }
}

test "Shift and an arrow never move the camera, and with no lure they and X do nothing" {
  set_time_limit(8m)
  tab = open_still_lagoon()
  press_times(tab, "+", 2)
  for has_lure in [false, true] {
    if has_lure { tab.press("l") }
    before = (landmark(tab), tab.screen())
    for key in ["shift+left", "shift+up", "shift+right", "shift+down", "x"] {
      tab.press(key)
      expect (landmark(tab), tab.screen()) == before
    }
  }
}
