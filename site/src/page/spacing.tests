import shading { Vec2, vec2 }
import ../life/cast { fig }
import ../life/lagoon { Lagoon }
import ./camera { Camera }

fn label_at(left: Int, top: Int, shift: Shift = at_home) -> Label {
  Label { home: Area { left, top, width: 700, height: 200 }, shift }
}

test "a label stays at home if it can, and otherwise gives way by as little as it has to" {
  expect arrange([], [], 10).is_empty()
  expect arrange([label_at(0, 0), label_at(700, 0), label_at(0, 200)], [], 10)
    == List.filled(3, at_home)
  expect arrange([label_at(0, 0), label_at(100, -150)], [], 10) == [at_home, Shift { x: 0, y: -50 }]
  expect arrange([label_at(0, 0), label_at(670, 20)], [], 10) == [at_home, Shift { x: 30, y: 0 }]

  remora = Area { left: 200, top: -100, width: 300, height: 300 }
  expect arrange([label_at(0, 0)], [remora], 10) == [Shift { x: 0, y: 200 }]
}

test "a label drifts home once the way is clear, and only hops past another for a real gain" {
  expect arrange([label_at(0, 0, Shift { x: 0, y: 300 })], [], 10) == [Shift { x: 0, y: 290 }]

  // The second was below the first, and its home has moved above.
  expect arrange([label_at(0, 0), label_at(0, -150, Shift { x: 0, y: 350 })], [], 10)[1].y == 350
  expect arrange([label_at(0, 0), label_at(0, -210, Shift { x: 0, y: 410 })], [], 10)[1] == at_home
}

fn drawn_at(label: Label, drawn: Shift) -> Placing {
  Placing { home: label.home, given: drawn, drawn }
}

test "a hop is drawn as a slide, but never across the remora" {
  label = label_at(0, 0)
  below = drawn_at(label, Shift { x: 0, y: 600 })
  expect slide(label, below, at_home, 70, []) == Shift { x: 0, y: 530 }
  expect slide(label, below, at_home, 70, [Area { left: 0, top: 300, width: 300, height: 300 }])
    == at_home
}

// ## A label that has to be seen

const window = Area { left: 0, top: 0, width: 2000, height: 1000 }

fn clear_of(panels: [Area]) -> Bounds { :in_sight(window, room_left([window], panels)) }

test "it slides as much further as it was carried, and skips what's out of the window" {
  (loose, to) = (label_at(1000, 500), Shift { x: -900, y: 0 })
  pinned = Label { ..loose, bounds: clear_of([]) }
  carried = drawn_at(label_at(800, 400), at_home)
  expect slide(loose, carried, to, 70, []) == Shift { x: -70, y: 0 }
  expect slide(pinned, carried, to, 70, []) == Shift { x: -370, y: 0 }

  outside = drawn_at(loose, Shift { x: 400, y: 0 })
  expect slide(loose, outside, to, 70, []) == Shift { x: 330, y: 0 }
  expect slide(pinned, outside, to, 70, []) == to
}

test "it moves into the nearest room, and if every room is taken it only keeps clear" {
  (card, remora) =
    (Area { ..window, left: 1200, height: 700 }, Area { left: 0, top: 0, width: 1200, height: 900 })
  label = Label { ..label_at(900, 100), bounds: clear_of([card]) }
  expect arrange([label], [], 10) == [Shift { x: -400, y: 0 }]
  expect arrange([label], [remora], 10) == [Shift { x: 300, y: 600 }]
  expect arrange([label], [Area { left: 0, top: -900, width: 1600, height: 2000 }], 10)
    == [Shift { x: 700, y: 0 }]
}

test "it ends up within 40 pixels of as near as it could be, wherever it was" (
  home: (i8, i8),
  shift: (i8, i8),
  panels: [(u8, u8); 3],
  later: [(i8, i8); 4],
) {
  covered =
    panels.map(((x, y)) => Area { left: Int(x) * 8, top: Int(y) * 4, width: 600, height: 400 })
  label = Label {
    ..label_at(Int(home.0) * 10, Int(home.1) * 5, Shift {
      x: Int(shift.0) * 9,
      y: Int(shift.1) * 9,
    }),
    bounds: clear_of(covered),
  }

  given = arrange([label] + later.map(((x, y)) => label_at(Int(x) * 10, Int(y) * 5)), [], 10)[0]
  for left in 0..=1300 by 50 {
    for top in 0..=800 by 50 {
      other = Shift { x: left - label.home.left, y: top - label.home.top }
      if is_clear(label.home.shifted(other), covered) {
        expect given.distance_to(at_home) <= other.distance_to(at_home) + 400
      }
    }
  }
}

// ## From frame to frame

fn placed(labels: [Label], shifts: [Shift]) -> List<Label> {
  List.filled_by(labels.size, k => Label { ..labels[k], shift: shifts[k] })
}

test "any pile of labels comes to rest while the lagoon is paused" (homes: [(i8, i8); 8]) {
  var labels = homes.map(((x, y)) => label_at(Int(x) * 8, Int(y) * 4))
  for _ in 0..300 { labels = placed(labels, arrange(labels, [], 10)) }
  expect placed(labels, arrange(labels, [], 10)) == labels
}

fn home_under(camera: Camera, at: Vec2, width: Int) -> Area {
  tenths = camera.pixel_of(at) * 10
  (x, y) = (tenths.x.to_int() else panic("NaN"), tenths.y.to_int() else panic("NaN"))
  Area { left: x - width / 2, top: y, width, height: 230 }
}

test "in a small window, the labels of hosts that crowd round a lure keep near, and don't shake" {
  set_time_limit(2m)
  camera = Camera { window: vec2(800, 390) }
  var lagoon = Lagoon.opening()
  lagoon.drop_lure(Vec2.zero())
  var shifts = List.filled(11, at_home), steps = copy shifts, last_turns = List.filled(11, -99)
  var shakes = 0, hops = 0, strayed = 0
  for frame in 0..3600 {
    lagoon.step()
    labels = List.filled_by(11, id => {
      host = lagoon.hosts[id]
      Label {
        home: home_under(camera, host.body.at, if host.is_fed_up() { 1500 } else { 650 }),
        shift: shifts[id],
      }
    })

    for id, shift in arrange(labels, [home_under(camera, lagoon.remoras[fig].at, 230)], 10) {
      step = Shift { x: shift.x - shifts[id].x, y: shift.y - shifts[id].y }
      is_hop = step.distance_to(at_home) > 100
      if is_hop { hops += 1 }

      // A shake is a hop or a turn of a pixel or so, within a sixth of a second of the last.
      if is_hop or step.x * steps[id].x + step.y * steps[id].y < -50 {
        if frame - last_turns[id] <= 10 { shakes += 1 }
        last_turns[id] = frame
      }

      strayed += shift.distance_to(at_home)
      (shifts[id], steps[id]) = (shift, if is_hop { at_home } else { step })
    }
  }

  // That's over a minute, for all eleven labels together. On average they're within ten pixels.
  expect shakes <= 8 and hops <= 110 and strayed / (3600 * 11) < 100
}

test "on a small phone, a pinned label that circles a lure under the card doesn't flit" {
  set_time_limit(2m)
  camera = Camera { window: vec2(568, 320) }
  panels = [(80, 80, 2690, 860), (3080, 80, 2520, 2230), (1140, 2580, 3400, 540)].map(
    ((left, top, width, height)) => Area { left, top, width, height }
  )
  screen = Area { left: 0, top: 0, width: 5680, height: 3200 }
  bounds = Bounds.in_sight(screen, room_left([screen], panels))
  var lagoon = Lagoon.opening()
  lagoon.drop_lure(Vec2.zero())
  lure = Label { home: home_under(camera, vec2(0, 1.1), 850), shift: at_home }

  // Each host is taken in turn to be the pinned one.
  var shifts = List.filled(11, at_home), last_hops = List.filled(11, -99), flits = 0
  for frame in 0..3600 {
    lagoon.step()
    remora = home_under(camera, lagoon.remoras[fig].at, 230)
    for id, host in lagoon.hosts {
      home = Area { ..home_under(camera, host.body.at, 1600), height: 375 }
      shift = arrange([lure, Label { home, shift: shifts[id], bounds }], [remora], 10)[1]
      if shift.distance_to(shifts[id]) > 100 {
        if frame - last_hops[id] <= 10 { flits += 1 }
        last_hops[id] = frame
      }

      shifts[id] = shift
    }
  }

  // That's over a minute for all eleven together, and is what other labels are allowed above.
  expect flits <= 8
}
