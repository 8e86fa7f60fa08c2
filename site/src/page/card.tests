import shading { vec2 }
import test_tabs { css, wait }
import ../viewer { count_near, drag, draw, lagoon_after, open_lagoon, tap }

with test_tabs

test "the card tells the traced remora's story" {
  set_time_limit(8m)
  tab = open_lagoon()
  wait(1s)
  tap(tab, lagoon_after(1s).remoras[4].at)
  expect tab.texts(css(".passenger h2, .whereabouts")) == ["Fig", "Riding Zephyr the manta ray"]
  expect tab.texts(css(".thought")) == ["“Not the ledge! Anyone passing?”"]
  expect tab.texts(css(".gauges div"))
    == ["Energy 2.2 m sprint", "Meals some", "Crowd 6 of 6 spots"]
  expect tab.texts(css(".legs li"))
    == ["Boarded Zephyr the manta ray 8 s ago", "Boarded Kite the manta ray 20 s ago"]
  expect tab.texts(css(".passenger footer small")) == ["2 rides, carried 25 m"]

  // Its host takes it to a ledge, and scrapes it off.
  wait(7s)
  expect tab.texts(css(".whereabouts, .thought")) == ["In open water", "“Ow. Give me a moment.”"]
  expect tab.texts(css(".legs span"))[0] == "Scraped off by Zephyr"

  tab.click("Stop tracing")
  expect not tab.is_visible(css(".passenger"))
}

test "riding along keeps the remora near the middle of the window, until a drag" {
  set_time_limit(8m)
  tab = open_lagoon()
  tap(tab, lagoon_after(0s).remoras[0].at)
  tab.click("Ride along")
  wait(4s)
  draw(tab)
  expect count_near(tab, vec2(0, 0), 0.3, c => c.r > 200) >= 2
  expect tab.attribute("Ride along", "aria-pressed") == "true"

  drag(tab, vec2(-10, 5), vec2(-6, 5))
  expect tab.attribute("Ride along", "aria-pressed") == "false"
}
