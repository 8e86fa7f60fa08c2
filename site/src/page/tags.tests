import test_tabs { css, wait }
import ../viewer { lagoon_after, open_lagoon, opening_view, point_at }

with test_tabs

test "a host is named under the mouse, on request, and when it needs a scratch" {
  set_time_limit(8m)
  tab = open_lagoon()
  wait(1s)
  twin = lagoon_after(1s)
  expect tab.texts(css(".tags p"))
    == twin.hosts.filter(host => host.is_fed_up()).map(host => "{host.name} needs a scratch")
  expect tab.is_visible(css(".tags p", text: "Zephyr needs a scratch"))

  whale_shark = twin.hosts[0].body
  point_at(tab, whale_shark.place_of(vec2(-2.4, 0)))
  expect tab.texts(css(".tags small")) == ["whale shark, {twin.remoras_on(0).size} of 10 spots"]
  box = tab.bounding_box(css(".tags p", showing: "Domino"))
  expect (box.x + box.width / 2).is_near(F64(opening_view.pixel_of(whale_shark.at).x), 1)

  point_at(tab, twin.remoras[4].at)
  expect tab.texts(css(".tags .remora")) == ["Trace Fig"]

  tab.click("Name the hosts")
  expect tab.texts(css(".tags b")) == twin.hosts.map(host => host.name)
}

test "a lure counts the changes that are made around it" {
  set_time_limit(8m)
  tab = open_lagoon()
  tab.click("Drop a lure")
  wait(20s)

  var twin = lagoon_after(0s)
  twin.drop_lure(Vec2.zero())
  twin.run(20 * 60)
  expect tab.texts(css(".interchange")) == ["{twin.lures[0].changes} changes"]
}
