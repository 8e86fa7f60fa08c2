import shading { Vec2, vec2 }
import test_tabs { BoundingBox, BrowserTab, css, wait }
import ../life/cast { barnaby, domino, fig, olive, sickle, zephyr }
import ./camera { Camera }
import ./helpers {
  camera_of, detailed_hosts, dominos_back, dominos_snout, drag, draw, figs_place, halo_of,
  is_in_sight, lagoon_after, open_lagoon, open_on_a_laptop, open_on_a_phone, opening_view,
  panels_of, pin_by_key, point_at, shows_float, tap, top_of, traced_names,
}
import ./picking
import ./wording

with test_tabs

test "a host is named under the mouse, on request, and when it needs a scratch" {
  set_time_limit(8m)
  tab = open_lagoon()
  wait(1s)
  twin = lagoon_after(1s)
  expect tab.texts(css(".labels p"))
    == twin.hosts.filter(host => host.is_fed_up()).map(host => "{host.name} needs a scratch")
  expect tab.is_visible(css(".labels p", text: "Zephyr needs a scratch"))

  point_at(tab, dominos_back(time: 1s))
  expect tab.texts(css(".labels small"))
    == ["whale shark, {twin.remoras_on(domino).size} of 10 spots"]
  box = tab.bounding_box(css(".labels p", showing: "Domino"))
  middle = opening_view.pixel_of(twin.hosts[domino].body.at)
  expect (box.x + box.width / 2).is_near(F64(middle.x), 1)

  point_at(tab, twin.remoras[fig].at)
  expect tab.texts(css(".labels .remora")) == ["Trace Fig"]

  tab.click("Name the hosts")
  expect tab.texts(css(".labels b")) == twin.hosts.map(host => host.name)
}

test "a lure counts the changes that are made around it" {
  set_time_limit(8m)
  tab = open_lagoon()
  tab.click("Drop a lure")
  wait(20s)

  var twin = lagoon_after(0s)
  twin.drop_lure(Vec2.zero())
  twin.run(20 * 60)
  expect tab.texts(css(".interchange")) == ["{twin.lures[0].changes} changes"]
}

test "H pins the details to each host in turn and then to none, and changes nothing in the lagoon" {
  set_time_limit(8m)
  tab = open_lagoon()
  tab.focus("Fast forward")
  var twin = lagoon_after(0s)
  for id in 0..11 {
    tab.key_down("h")
    tab.key_repeat("h")
    tab.key_up("h")
    wait(1s)
    twin.run(60)

    host = twin.hosts[id]
    details = "{host.body.species.label}, {twin.remoras_on(id).size} of {host.capacity()} spots"
    label = css(".labels p:has(small)")
    expect tab.texts(label) == ["{host.name} {wording.errand(host)} {details}"]
    box = tab.bounding_box(label)
    expect (box.x + box.width / 2).is_near(F64(opening_view.pixel_of(host.body.at).x), 0.2)
    if id is 0 | 1 | 10 {
      expect host.name == ["Domino", "Sickle", "Olive"][min(id, 2)]
    }
  }

  tab.press("h")
  expect detailed_hosts(tab).is_empty() and tab.texts(css(".tally")) == [wording.tally(twin)]
  tab.press("h")
  expect detailed_hosts(tab) == ["Domino"]
}

test "a pinned label keeps up with its host's errand and riders" {
  set_time_limit(8m)
  tab = open_lagoon()
  pin_by_key(tab, zephyr)
  wait(1s)
  label = css(".labels p:has(small)")
  expect tab.texts(label) == ["Zephyr needs a scratch manta ray, 6 of 6 spots"]
  wait(11s)
  expect lagoon_after(12s).remoras_on(zephyr).size == 1
  expect tab.texts(label) == ["Zephyr is roaming manta ray, 1 of 6 spots"]
}

test "Escape and any tap unpin a label as well as doing their own jobs, and a drag leaves it" {
  set_time_limit(8m)
  tab = open_lagoon()
  tab.press("p")
  tab.press("h")
  tap(tab, figs_place())
  expect detailed_hosts(tab) == ["Zephyr"]
  point_at(tab, vec2(-20, 9))
  expect detailed_hosts(tab).is_empty() and tab.is_visible(css(".passenger"))

  // The button's tooltip is up, which Escape also closes.
  tab.focus("Fast forward")
  tab.press("h")
  wait(1s)
  tab.press("escape")
  expect detailed_hosts(tab).is_empty() and not tab.is_visible(css(".passenger"))

  // The first tap drops a lure, and the second lifts it.
  water = vec2(9, 3)
  for has_lure in [true, false] {
    tab.press("h")
    tap(tab, water)
    draw(tab)
    expect detailed_hosts(tab).is_empty() and shows_float(tab, water) == has_lure
  }

  tab.press("h")
  drag(tab, water, water + vec2(0, 2))
  expect detailed_hosts(tab) == ["Domino"]
}

test "the mouse shows a host's details while another's are pinned" {
  set_time_limit(8m)
  tab = open_lagoon()
  pin_by_key(tab, sickle)
  point_at(tab, dominos_back())
  expect detailed_hosts(tab) == ["Domino", "Sickle"]
  point_at(tab, vec2(-20, 9))
  expect detailed_hosts(tab) == ["Sickle"]
}

test "pointing at Barnaby's rider shows both of their labels, and a click traces the rider" {
  set_time_limit(8m)
  tab = open_on_a_laptop()
  tab.press("p")
  tab.point_at(css("canvas"), 745, 400)
  (host, rider) = (css(".labels p:has(small)"), css(".labels .remora"))
  expect tab.texts(host) == ["Barnaby is after seagrass green turtle, 2 of 4 spots"]
  expect tab.texts(rider) == ["Trace Tag"]
  expect not tab.bounding_box(host).overlaps(tab.bounding_box(rider))

  tab.pointer_down()
  tab.pointer_up()
  expect traced_names(tab) == ["Tag"]
  tab.point_at(css("canvas"), 100, 650)
  expect tab.count(host) == 0 and tab.count(rider) == 0
}

test "wherever the mouse points, it shows the host that a held finger would pin, and pins none" {
  set_time_limit(8m)
  tab = open_lagoon()
  tab.press("p")
  var twin = lagoon_after(0s)
  lure = dominos_back()
  tap(tab, lure)
  twin.drop_lure(lure)

  // That's every animal, a lure on a host, and a place where a rider can stick out past its host.
  panels = panels_of(tab)
  animals = twin.hosts.map(host => host.body.at) + twin.remoras.map(fish => fish.at)
  for place in animals + [lure, dominos_snout(twin)] {
    pixel = opening_view.pixel_of(place)
    if not is_in_sight(halo_of(opening_view, place), opening_view.window, panels) { continue }
    point_at(tab, place)
    held = picking.host_unless_on_a_lure(twin, opening_view, pixel)
    expect detailed_hosts(tab) == if held is some(id) { [twin.hosts[id].name] } else { [] }
  }

  tab.hover("Pause")
  expect detailed_hosts(tab).is_empty()
}

// ## Keeping clear

// The remora is a meter long, whichever way it's facing.
fn expect_clear_labels(tab: BrowserTab, camera: Camera, remora: Vec2) {
  (corner, side) = (camera.pixel_of(remora - 0.55), F64(camera.pixels_per_meter() * 1.1))
  fish = BoundingBox { x: F64(corner.x), y: F64(corner.y), width: side, height: side }
  boxes = tab.bounding_boxes(css(".labels p"))
  for k, box in boxes {
    expect not box.overlaps(fish) and not boxes[..k].any(other => other.overlaps(box))
  }
}

test "no label covers another or the traced remora, in a small window or while riding along" {
  set_time_limit(8m)
  (width, height, is_riding_along) = each((800, 390, false), (1280, 800, true))
  tab = open_lagoon()
  tab.resize(width, height)
  for key in ["l", "t", "n"] { tab.press(key) }
  if is_riding_along { tab.click("Ride along") }
  expect traced_names(tab) == ["Fig"]

  var twin = lagoon_after(0s)
  twin.drop_lure(Vec2.zero())
  for _ in 0..15 {
    wait(2s)
    twin.run(120)
    tab.press("p")
    expect tab.count(css(".labels p")) >= 11
    expect_clear_labels(tab, camera_of(tab, twin), twin.remoras[fig].at)
    tab.press("p")
  }

  // Tracing and riding along have left the lagoon as it would have been.
  expect tab.texts(css(".tally")) == [wording.tally(twin)]
  expect tab.texts(css(".interchange")) == ["{twin.lures[0].changes} changes"]

  // The labels make room for one that grows, and then they keep still.
  tab.press("p")
  tab.press("h")
  expect_clear_labels(tab, camera_of(tab, twin), twin.remoras[fig].at)
  wait(4s)
  at_rest = tab.bounding_boxes(css(".labels p"))
  wait(100ms)
  expect tab.bounding_boxes(css(".labels p")) == at_rest
}

// ## The pinned label and the panels

const pinned_label = css(".labels p:has(small)")

test "on a sideways phone, Olive's pinned label is clear of the panels, Fig and the lure's label" {
  set_time_limit(8m)
  (width, height) = each((800, 390), (568, 320))
  tab = open_on_a_phone(width, height)
  for key in ["l", "t", "n"] { tab.press(key) }
  wait(8s)
  pin_by_key(tab, olive)
  wait(1s)
  var twin = lagoon_after(0s)
  twin.drop_lure(vec2(0, 0))
  twin.run(9 * 60)

  (camera, label) =
    (Camera { window: vec2(F32(width), F32(height)) }, tab.bounding_box(pinned_label))
  expect tab.texts(pinned_label) == ["Olive smells bait green turtle, 1 of 4 spots"]
  expect is_in_sight(label, camera.window, panels_of(tab))
  expect not label.overlaps(halo_of(camera, twin.remoras[fig].at))
  expect not label.overlaps(tab.bounding_box(css(".interchange")))
}

test "whichever host is pinned, under a panel or at an edge, its label can be read and is near it" {
  set_time_limit(8m)
  (width, height) = each((568, 320), (375, 553))
  tab = open_on_a_phone(width, height)
  for key in ["p", "t"] { tab.press(key) }
  (twin, camera) = (lagoon_after(0s), Camera { window: vec2(F32(width), F32(height)) })
  var covered = 0
  for host in twin.hosts {
    tab.press("h")
    wait(200ms)
    (middle, label, panels) =
      (camera.pixel_of(host.body.at), tab.bounding_box(pinned_label), panels_of(tab))
    dot = BoundingBox { x: F64(middle.x), y: F64(middle.y), width: 0.1, height: 0.1 }
    if is_in_sight(dot, camera.window, []) {
      expect is_in_sight(label, camera.window, panels)
      expect (top_of(tab, pinned_label) - middle).length() < 240
      if not is_in_sight(dot, camera.window, panels) { covered += 1 }
    } else {
      expect not is_in_sight(label, camera.window, [])
    }
  }

  expect covered > 0
}

test "the pinned label stays in the window as a quick pan takes its host under the card and back" {
  set_time_limit(8m)
  tab = open_on_a_phone(800, 390)
  for key in ["t", "n", "+", "+"] { tab.press(key) }
  pin_by_key(tab, barnaby)
  var twin = lagoon_after(0s), off_screen = 0

  // Each key moves the water by 80 pixels, which is twice what a label slides in a frame.
  for (key, times) in [("left", 4), ("right", 10)] {
    for _ in 0..times {
      tab.press(key)
      wait(100ms)
      twin.run(6)
      middle = camera_of(tab, twin).pixel_of(twin.hosts[barnaby].body.at)
      if 0 < middle.x < 800 {
        expect is_in_sight(tab.bounding_box(pinned_label), vec2(800, 390), [])
      } else {
        off_screen += 1
      }
    }
  }

  expect 0 < off_screen < 6
}
