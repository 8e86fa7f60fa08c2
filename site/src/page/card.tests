import shading { vec2 }
import test_tabs { BrowserTab, css, wait }
import ../life/cast { domino, fig, ivy, olive, pip, zephyr }
import ./helpers {
  count_near, drag, draw, figs_place, lagoon_after, open_lagoon, open_on_a_laptop, open_with_fig,
  pin_by_key, tap, trace_by_key, traced_names, trip_of,
}

with test_tabs

fn state_of_mind(tab: BrowserTab) -> List<Text> { tab.texts(css(".whereabouts, .thought")) }

test "the card tells the traced remora's story" {
  set_time_limit(8m)
  tab = open_lagoon()
  wait(1s)
  tap(tab, lagoon_after(1s).remoras[fig].at)
  expect tab.texts(css(".passenger h2, .whereabouts")) == ["Fig", "Riding Zephyr the manta ray"]
  expect tab.texts(css(".thought")) == ["“Not the ledge! Anyone passing?”"]
  expect tab.texts(css(".gauges div"))
    == ["Energy 2.2 m sprint", "Meals some", "Crowd 6 of 6 spots"]
  expect tab.texts(css(".legs li"))
    == ["Boarded Zephyr the manta ray 8 s ago", "Boarded Kite the manta ray 20 s ago"]
  expect tab.texts(css(".passenger footer small")) == ["2 rides, carried 25 m"]

  // Its host takes it to a ledge, and scrapes it off.
  wait(7s)
  expect state_of_mind(tab) == ["In open water", "“Ow. Give me a moment.”"]
  expect tab.texts(css(".legs span"))[0] == "Scraped off by Zephyr"

  tab.click("Stop tracing")
  expect not tab.is_visible(css(".passenger"))
}

test "the card follows Fig from open water to a poor ride, and on to a good one" {
  set_time_limit(8m)
  tab = open_on_a_laptop()
  trace_by_key(tab, fig)
  (meals, crowd) = (css(".gauges div:nth-child(2)"), css(".gauges div:nth-child(3)"))
  wait(10_500ms)
  expect state_of_mind(tab)
    == ["In open water", "“I like the look of Domino, but I'd never catch up.”"]
  expect tab.texts(crowd) == ["Crowd no ride"]

  wait(11_300ms - 10_500ms)
  expect state_of_mind(tab) == ["Sprinting for Domino the whale shark", "“I can make it!”"]

  wait(22s - 11_300ms)
  expect state_of_mind(tab)[1] == "“A poor ride, and nothing better in sight.”"
  expect tab.texts(meals) == ["Meals few"]

  wait(70s - 22s)
  expect state_of_mind(tab) == ["Riding Flint the reef shark", "“This is the life.”"]
  expect tab.texts(meals) == ["Meals plenty"]
}

test "the card tells of a miss" {
  set_time_limit(8m)
  tab = open_on_a_laptop()
  trace_by_key(tab, ivy)
  wait(12s)
  expect traced_names(tab) == ["Ivy"]
  expect state_of_mind(tab) == ["In open water", "“Ow. Give me a moment.”"]
  expect tab.texts(css(".legs span"))[0] == "Just missed Zephyr"
}

test "riding along keeps the remora near the middle of the window, until a drag" {
  set_time_limit(8m)
  tab = open_lagoon()
  tap(tab, lagoon_after(0s).remoras[pip].at)
  tab.click("Ride along")
  wait(4s)
  draw(tab)
  expect count_near(tab, vec2(0, 0), 0.3, c => c.r > 200) >= 2
  expect tab.attribute("Ride along", "aria-pressed") == "true"

  drag(tab, vec2(-10, 5), vec2(-6, 5))
  expect tab.attribute("Ride along", "aria-pressed") == "false"
}

test "riding along outlasts a zoom in, but not a zoom out, a pan or the end of the tracing" {
  set_time_limit(8m)
  tab = open_on_a_laptop()
  tab.press("t")
  tab.click("Ride along")
  wait(2s)
  tab.press("+")
  expect tab.attribute("Ride along", "aria-pressed") == "true"

  for key in ["-", "left"] {
    tab.press(key)
    expect tab.attribute("Ride along", "aria-pressed") == "false"
    tab.click("Ride along")
    expect tab.attribute("Ride along", "aria-pressed") == "true"
  }

  tab.click("Stop tracing")
  tab.press("t")
  expect tab.attribute("Ride along", "aria-pressed") == "false"
}

// ## Trips

test "G or the card's button sends the traced remora to the pinned host, unless it's riding it" {
  set_time_limit(8m)
  tab = open_with_fig()
  tab.press("g")
  expect trip_of(tab).is_empty() and not tab.is_visible(css(".send"))

  tab.press("h")
  tab.click("Send to Domino")
  expect trip_of(tab)[..2] == ["Bound for Domino", "60 s left"]

  // The clock runs in the lagoon's time.
  wait(2s)
  tab.press("f")
  wait(1s)
  tab.press("p")
  expect trip_of(tab)[..2] == ["Bound for Domino", "57 s left"]

  pin_by_key(tab, zephyr, from: domino)
  tab.press("g")
  expect trip_of(tab)[..2] == ["Bound for Domino", "57 s left"] and not tab.is_visible(css(".send"))

  pin_by_key(tab, olive, from: zephyr)
  tab.press("g")
  expect trip_of(tab)[..2] == ["Bound for Olive", "60 s left"]
}

test "Cancel, or tracing another remora or none, ends a trip and leaves no line" {
  set_time_limit(8m)
  tab = open_with_fig()
  legs = tab.texts(css(".legs li"))
  for ending in ["cancel", "next", "close", "escape"] {
    tab.press("h")
    tab.press("g")
    expect trip_of(tab).size == 3
    match ending {
      "cancel" => tab.click("Cancel")
      "next" => tab.press("t")
      "close" => tab.click("Stop tracing")
      else => tab.press("escape")
    }

    expect trip_of(tab).is_empty()

    // With nobody traced, G does nothing.
    tab.press("escape")
    tab.press("h")
    tab.press("g")
    tap(tab, figs_place())
    expect trip_of(tab).is_empty() and tab.texts(css(".legs li")) == legs
  }

  tab.press("p")
  wait(20s)
  expect tab.texts(css(".tally")) == [wording.tally(lagoon_after(20s))]
}

test "the card follows a trip to its end, and the journey tells how long it took" {
  set_time_limit(8m)
  tab = open_with_fig()
  tab.press("l")
  pin_by_key(tab, olive)
  tab.press("g")
  tab.press("p")
  var twin = lagoon_after(0s), outlooks = Set<Text>()
  twin.drop_lure(vec2(0, 0))
  twin.send(fig, olive)
  while twin.trip is some(trip) {
    outlook = wording.outlook(twin, trip)
    expect trip_of(tab) == ["Bound for Olive", "{60 - (twin.tick - 1200) / 60} s left", outlook]
    outlooks.add(outlook)
    wait(500ms)
    twin.run(30)
  }

  landing = twin.journeys[fig].legs.last() else panic("it has landed")
  expect outlooks.size > 3 and trip_of(tab).is_empty()
  expect tab.texts(css(".legs li:first-child:not(.mishap) span"))
    == ["Reached Olive in {(landing.tick - 1200) / 60} s"]
}

test "in fast forward, a remora gives up after twenty of the viewer's seconds" {
  set_time_limit(8m)
  tab = open_with_fig()
  pin_by_key(tab, olive)
  tab.press("g")
  tab.press("f")
  wait(19_900ms)
  expect trip_of(tab)[..2] == ["Bound for Olive", "1 s left"]
  wait(100ms)
  expect trip_of(tab).is_empty() and tab.texts(css(".legs .mishap span"))[0] == "Gave up on Olive"

  // Even a phone that has no room for the rest of the journey shows that.
  tab.resize(375, 553)
  expect tab.is_visible("Gave up on Olive")
}

// ## Eating first

test "Meals reads eats first as soon as Fig is sent, with the same bar, until Cancel" {
  set_time_limit(8m)
  tab = open_with_fig()
  (meals, bar) = (css(".gauges div:nth-child(2)"), css(".gauges div:nth-child(2) span"))
  width = tab.bounding_box(bar).width
  expect tab.texts(meals) == ["Meals some"] and width > 0

  pin_by_key(tab, olive)
  tab.press("g")
  expect tab.texts(meals) == ["Meals eats first"] and tab.bounding_box(bar).width == width
  tab.click("Cancel")
  expect tab.texts(meals) == ["Meals some"]
}

test "on a phone either way up, the card fits with eats first on one line" {
  set_time_limit(8m)
  tab = open_with_fig()
  pin_by_key(tab, olive)
  tab.press("g")
  for (width, height) in [(390, 800), (800, 390)] {
    tab.resize(width, height)
    card = tab.bounding_box(css(".passenger"))
    expect card.x >= 0 and card.x + card.width <= F64(width)
    expect card.y >= 0 and card.y + card.height <= F64(height)
    expect not tab.overflows_horizontally(css(".passenger"))

    reading = css(".gauges dd", text: "eats first")
    one_line = tab.bounding_box(css(".gauges dt", text: "Meals")).height
    expect tab.bounding_box(reading).height == one_line and not tab.overflows_horizontally(reading)
  }
}
