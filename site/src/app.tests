import shading { Rgb, Vec2, direction, vec2 }
import test_tabs { TestColor, css, open_tab, role, wait }
import ./life/cast { domino, fig, odo, olive, pip }
import ./life/host { Host }
import ./life/lagoon { Lagoon }
import ./life/lookout
import ./life/places
import ./life/remora
import ./life/species { Species }
import ./look/motes { Form, Mote }
import ./look/reef
import ./page/helpers {
  color_at, colors_around, count_around, count_near, drag, draw, is_lime, is_thread, lagoon_after,
  open_lagoon, open_lagoon_at, pin_by_key, point_at, shows_float, tap, time_when,
}
import ./rules/manifest { Spot }

with test_tabs

fn is_water(color: TestColor) -> Bool { color.b > 140 and color.b >= color.g > color.r + 40 }

test "without WebGPU, the page says that it needs it" {
  tab = open_tab("/")
  wait(1s)
  expect tab.texts(role(:alert)) == ["This page needs a browser that has WebGPU."]
}

test "the floor has blue water, green meadows, brown ledges and a reef" {
  set_time_limit(8m)
  tab = open_lagoon()
  draw(tab)
  expect count_near(tab, Vec2.zero(), 2, is_water) >= 6
  for meadow in places.meadows { expect count_near(tab, meadow, 1, c => c.g > c.b + 8) >= 4 }
  for ledge in places.ledges { expect count_near(tab, ledge.at, 0.5, c => c.r > c.b) >= 4 }

  red_corals =
    reef.corals().filter(coral => coral.color.r > 1.2 and coral.at.x > 20 and -12 < coral.at.y < -6)
  expect red_corals.count(coral => color_at(tab, coral.at).r > 120) * 2 > red_corals.size > 10
}

fn looks_like(species: Species, color: TestColor) -> Bool {
  match species {
    :turtle => color.g > color.b and color.r > color.b
    :shark => 60 < color.r < color.b < color.r + 65
    :ray | :whale_shark => color.g < 105 and color.b < 140 and color.b > color.g
  }
}

fn is_under(hosts: [Host], place: Vec2) -> Bool {
  hosts.any(host => (host.body.at - place).length() < host.body.species.radius + 0.5)
}

fn is_remora(color: TestColor) -> Bool { color.r > 170 and color.g > 130 }

test "every host and every remora is drawn where it is" {
  set_time_limit(8m)
  tab = open_lagoon()
  wait(1800ms)
  draw(tab)
  twin = lagoon_after(2s)
  var seen = Set<Species>()
  for id, host in twin.hosts {
    species = host.body.species
    bare_skin = match species {
      :whale_shark => vec2(-1.8, 0)
      :shark => vec2(1.85, 0)
      :ray => vec2(-0.25, 1.5)
      :turtle => vec2(-0.1, 0)
    }

    place = host.body.place_of(bare_skin)
    if is_under(twin.hosts[id + 1..], place) { continue }
    expect count_near(tab, place, 0.08, c => looks_like(species, c)) >= 4
    seen.add(species)
  }

  expect seen.size == Species.all.size
  expect twin.remoras.any(remora => remora.meals > 200)
    and twin.remoras.any(remora => remora.meals < 20)

  for id, remora in twin.remoras {
    if twin.host_of(id) is some(host) and is_under(twin.hosts[host + 1..], remora.at) { continue }
    shoulders = remora.at + direction(remora.heading) * 0.08
    expect count_near(tab, shoulders, 0.05, is_remora) >= 3

    // The well fed are gold, and the hungry are silver.
    golden = count_near(tab, shoulders, 0.05, c => c.r > c.b + 70)
    if remora.meals > 200 { expect golden >= 3 }
    if remora.meals < 20 { expect golden == 0 }
  }
}

fn fresh_motes(lagoon: Lagoon, form: Form, color: Rgb) -> List<Mote> {
  motes.of_events(lagoon)
    .filter(mote => mote.form == form and mote.color == color and mote.opacity > 0.25)
}

test "a bite scatters golden crumbs, and a sprint leaves a white wake" {
  set_time_limit(8m)
  time = time_when(
    twin => fresh_motes(twin, :cloud, motes.foam_color).size > 12
      and fresh_motes(twin, :speck, motes.crumb_color).size > 20
  )
  (tab, twin) = (open_lagoon_at(time), lagoon_after(time))

  crumbs = fresh_motes(twin, :speck, motes.crumb_color).filter(mote => mote.opacity > 0.9)
  expect crumbs.count(crumb => color_at(tab, crumb.at).r > 150) * 4 > crumbs.size * 3
  wake = twin.events.filter(event => event.kind is :wake and twin.tick - event.tick < 30)
  expect wake.count(event => color_at(tab, event.at).r > 150) * 4 > wake.size * 3
}

test "a host on a ledge raises a pale cloud of sand" {
  set_time_limit(8m)
  time = time_when(twin => fresh_motes(twin, :cloud, motes.sand_color).size >= 8)
  (tab, twin) = (open_lagoon_at(time), lagoon_after(time))
  clouds = fresh_motes(twin, :cloud, motes.sand_color)
  expect clouds.all(cloud => (places.nearest_ledge(cloud.at).at - cloud.at).length() < 6)
  expect clouds.all(cloud => color_at(tab, cloud.at).r > 110 and color_at(tab, cloud.at).b > 120)
}

test "dark sardines and pale plankton are where hosts go to feed on them" {
  set_time_limit(8m)
  (tab, twin) = (open_lagoon_at(8s), lagoon_after(8s))
  (school, bloom) =
    (places.patch_at(:sardines, 0, twin.time()), places.patch_at(:plankton, 1, twin.time()))
  expect not is_under(twin.hosts, school) and not is_under(twin.hosts, bloom)
  expect count_around(tab, school, 1.7, c => c.g < 105) >= 8
  expect count_around(tab, bloom, 1.2, c => c.r > 90) >= 8
  expect count_around(tab, vec2(10, 0), 1.2, c => c.r > 90) < 4
}

test "a tap drops a lure, a drag tows it, and another tap lifts it" {
  set_time_limit(8m)
  (first, second) = (vec2(9, 3), vec2(11, -1))
  tab = open_lagoon()
  tap(tab, first)
  wait(500ms)
  draw(tab)
  expect shows_float(tab, first)
  expect count_around(tab, first, 1.3, c => c.r > 85) > 30  // Its scent glows.

  drag(tab, first, second)
  draw(tab)
  expect shows_float(tab, second) and not shows_float(tab, first)

  tap(tab, second)
  draw(tab)
  expect not shows_float(tab, second)
}

test "a lure's dashed ring is drawn twelve meters from its float" {
  set_time_limit(8m)
  tab = open_lagoon()
  tab.press("l")
  wait(4s)
  tab.press("p")
  draw(tab)
  radii: List<F32> = [9, 11.5, 12, 12.5]
  with_lure = radii.map(radius => colors_around(tab, Vec2.zero(), radius))
  tap(tab, Vec2.zero())
  draw(tab)

  // The lagoon is paused, so whatever fades with the lure was part of it.
  for k, radius in radii {
    var dashes = 0
    for j, bare in colors_around(tab, Vec2.zero(), radius) {
      if with_lure[k][j].r > bare.r + 10 { dashes += 1 }
    }

    expect if radius == 12 { 10 <= dashes <= 30 } else { dashes == 0 }
  }
}

test "the wheel zooms, and a drag on open water moves the view and drops nothing" {
  set_time_limit(8m)
  (lure, grip, shift) = (vec2(2, -1), vec2(13, 5), vec2(-3, 2))
  tab = open_lagoon()
  tap(tab, lure)
  point_at(tab, Vec2.zero())
  for _ in 0..12 { tab.scroll_by(css("canvas"), 0, -500) }
  drag(tab, grip, grip + shift)
  draw(tab)
  expect shows_float(tab, lure * 5 + shift)
  expect not shows_float(tab, grip + shift)
}

test "a tap on a remora shows where it has ridden, and another puts the thread away" {
  set_time_limit(8m)
  tab = open_lagoon()
  wait(1s)
  tap(tab, lagoon_after(1s).remoras[fig].at)
  draw(tab)

  twin = lagoon_after(1200ms)
  rides = twin.journeys[fig].trail.filter(mark => mark.stage is :riding(_) and mark.tick % 60 == 0)
  expect rides.count(mark => is_thread(color_at(tab, mark.at))) * 4 > rides.size * 3 > 30
  sprints = twin.journeys[fig].trail.filter(mark => mark.stage is :sprinting)
  expect sprints.count(mark => color_at(tab, mark.at).r > 230) == sprints.size > 3

  tap(tab, twin.remoras[fig].at)
  draw(tab)
  expect not rides.any(mark => is_thread(color_at(tab, mark.at)))
}

test "at night the water is dark, and hosts leave glowing wakes" {
  set_time_limit(8m)
  tab = open_lagoon()
  tab.click("Fast forward")
  wait(55s)
  tab.click("Pause")
  draw(tab)

  twin = lagoon_after(165s)
  expect count_near(tab, vec2(0, -13), 1, c => c.g < 100 and c.b > 60) >= 6
  sparks = motes.of_glowing_wakes(twin, 1)
    .filter(mote => mote.opacity > 0.7 and not is_under(twin.hosts, mote.at))
  expect sparks.count(spark => color_at(tab, spark.at).g > 160) * 4 > sparks.size * 3 > 15
}

test "the lagoon carries on from where it was when the GPU comes back" {
  set_time_limit(8m)
  tab = open_lagoon()
  tap(tab, vec2(9, 3))
  tab.lose_gpu()
  wait(10s)
  draw(tab)
  expect shows_float(tab, vec2(9, 3))
}

test "two fingers zoom, and drop no lure" {
  set_time_limit(8m)
  tab = open_lagoon()
  tap(tab, vec2(2, -1))
  tab.finger_down(css("canvas"), 400, 200)
  tab.finger_down(css("canvas"), 400, 300, finger: 2)
  tab.finger_move(css("canvas"), 400, 150)
  tab.finger_move(css("canvas"), 400, 350, finger: 2)
  tab.finger_up()
  tab.finger_up(finger: 2)
  draw(tab)
  expect shows_float(tab, vec2(4, -2))
  expect not shows_float(tab, vec2(0, 6.66)) and not shows_float(tab, vec2(0, -6.66))
}

test "remoras in open water are drawn, and a host casts a shadow that moves on with it" {
  set_time_limit(8m)
  (tab, twin) = (open_lagoon_at(8s), lagoon_after(8s))
  swimmers = twin.remoras_on(none).map(id => twin.remoras[id])
  expect swimmers.size >= 2
  for swimmer in swimmers {
    expect count_near(tab, swimmer.at, 0.05, c => c.r > 205) >= 3
  }

  // The shadow shows beside the flank that's away from the sun.
  (whale_shark, fall) = (twin.hosts[domino].body, vec2(0.75, 1))
  flank = whale_shark.point_under(whale_shark.at + fall).y
  shaded = whale_shark.place_of(vec2(-0.6, if flank < 0 { -0.45 } else { 0.45 })) + fall
  in_shadow = color_at(tab, shaded)
  wait(7800ms)
  draw(tab)
  expect is_water(color_at(tab, shaded)) and not is_under(lagoon_after(16s).hosts, shaded)
  expect in_shadow.r < 30 and in_shadow.g < color_at(tab, shaded).g - 20
}

test "two quick taps drop two lures" {
  set_time_limit(8m)
  tab = open_lagoon()
  tap(tab, vec2(9, 3))
  tap(tab, vec2(-11, -2))
  draw(tab)
  expect shows_float(tab, vec2(9, 3)) and shows_float(tab, vec2(-11, -2))
}

// ## What the traced remora can catch

test "a ring shows the card's sprint range, and just the spots that can be caught glow" {
  set_time_limit(8m)
  (tab, twin) = (open_lagoon(), lagoon_after(1s))
  wait(1s)
  tab.press("p")
  draw(tab)
  at = twin.remoras[odo].at
  untraced = colors_around(tab, at, 4)
  tap(tab, at)
  draw(tab)
  expect tab.has_text(css(".gauges"), "4.0 m sprint")

  // The ring is two pixels wide, or an eighth of a meter. The thread and the glows cross it.
  var paler = 0
  for k, color in colors_around(tab, at, 4) {
    if color.r > untraced[k].r + 15 { paler += 1 }
  }

  expect paler >= 36

  glowing = lookout.catchable_spots(twin, odo)
  expect glowing.size == 6
  for host_id, host in twin.hosts {
    if (host.body.at - at).length() > 9 { continue }
    for place in 0..host.capacity() {
      spot = Spot { host: host_id, place }
      expect is_lime(color_at(tab, remora.place_of(host, spot))) == glowing.has(spot)
    }
  }
}

fn is_white(color: TestColor) -> Bool { min(color.r, min(color.g, color.b)) > 235 }

test "during a sprint, a mark shows where it will end" {
  set_time_limit(8m)
  time = time_when(
    twin => lookout.meeting_place(twin, pip) is some(place)
      and (place - twin.remoras[pip].at).length() > 2
  )
  (tab, twin) = (open_lagoon(), lagoon_after(time))
  wait(time)
  tab.press("p")
  draw(tab)
  place = lookout.meeting_place(twin, pip) else panic("it's sprinting")
  expect not is_white(color_at(tab, place))
  tap(tab, twin.remoras[pip].at)
  draw(tab)
  expect is_white(color_at(tab, place))
}

test "a destination is ringed by day and by night, for as long as the trip lasts" {
  set_time_limit(8m)
  time = each(1s, 55s)
  tab = open_lagoon()
  tab.press("f")
  wait(time)
  tab.press("p")
  twin = lagoon_after(time * 3)
  tap(tab, twin.remoras[twin.remoras_on(domino)[0]].at)
  pin_by_key(tab, olive)
  tab.press("g")
  draw(tab)
  ring = List.filled_by(8, k => twin.hosts[olive].body.at + direction(F32(k) * 0.785) * 2.16)
  expect ring.all(place => is_lime(color_at(tab, place)))
  tab.click("Cancel")
  draw(tab)
  expect not ring.any(place => is_lime(color_at(tab, place)))
}
