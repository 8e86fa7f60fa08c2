import random
import shading { vec2 }
import ../rules/manifest { Manifest }
import ./species { Body, Species }

test "a forecast comes true if the host holds its course" (x: i8, y: i8, heading: u8, speed: u8) {
  var rng = random.new(1)
  var host = Host("Ada", each(Species.all), edit rng)
  (host.body.at, host.body.heading) = (vec2(F32(x), F32(y)) / 25, F32(heading) / 40)
  host.speed = F32(speed) / 85

  var chaser = Remora { name: "Pip", at: Vec2.zero(), heading: 0, fussiness: 0 }
  spot = Spot { host: 0, place: 0 }
  predicted = sprint.forecast(chaser.sight_of(host, spot), sprint.full_energy) else return
  var ticks = 0, has_landed = false
  while not has_landed and ticks < 200 {
    host.body.at += host.velocity() * tick_seconds
    has_landed = chaser.chase(host, spot)
    ticks += 1
  }

  // A remora sees only to the nearest millimeter, which can put it out by a tick or two.
  expect (ticks - predicted).abs() <= 2
}

test "a sprinter lands from 79 mm away, but from 81 mm it swims 80 and isn't there yet" {
  var rng = random.new(1)
  (host, spot) = (Host("Ada", each(Species.all), edit rng), Spot { host: 0, place: 1 })
  (goal, side) = (place_of(host, spot), direction(F32(each(0..6))))

  var near = Remora { name: "Pip", at: goal + side * 0.079, heading: 0, fussiness: 0 }
  expect near.chase(host, spot) and near.at == goal

  start = goal + side * 0.081
  var far = Remora { name: "Tack", at: start, heading: 0, fussiness: 0 }
  expect not far.chase(host, spot)
  expect (far.at - start).length().is_near(0.08, 0.00002)
}

test "a remora sees a spot where it is, and moving as it does, to the nearest millimeter" (
  x: i8,
  y: i8,
  heading: u8,
  riders: u8,
) {
  var rng = random.new(1)
  body = Body { species: each(Species.all), at: vec2(1, -2), heading: F32(heading) / 40 }
  ahead = body.at + direction(body.heading) * 20
  var host = Host { name: "Ada", body, errand: :roaming(ahead, 9999) }
  load = Int(riders) % (host.capacity() + 1)
  for _ in 0..60 { _ = host.step(load, false, Vec2.zero(), 0, edit rng) }

  seeker = Remora { name: "Pip", at: vec2(F32(x), F32(y)) / 25, heading: 0, fussiness: 0 }
  for place, point in body.species.spots() {
    seen = seeker.sight_of(host, Spot { host: 0, place })
    offset = (host.body.place_of(point) - seeker.at) * 1000
    expect F32(seen.x).is_near(offset.x, 0.51) and F32(seen.y).is_near(offset.y, 0.51)
  }

  // The drift is set beside the way that the host has really just swum.
  start = host.body.at
  _ = host.step(load, false, Vec2.zero(), 0, edit rng)
  (seen, swum) = (seeker.sight_of(host, Spot { host: 0, place: 0 }), (host.body.at - start) * 1000)
  expect F32(seen.drift_x).is_near(swum.x, 0.51) and F32(seen.drift_y).is_near(swum.y, 0.51)
}

type Outcome = stayed | landed | fell_short

// A remora in the middle tries for the first spot on a host, which holds its course and its speed.
fn try_for(take host: Host, energy: sprint.Energy) -> Outcome {
  var book = Manifest(1, energy)
  var chaser = Remora { name: "Pip", at: Vec2.zero(), heading: 0, fussiness: 0 }
  spot = Spot { host: 0, place: 0 }
  if not book.leap(0, spot, chaser.sight_of(host, spot)) { return :stayed }
  loop {
    host.body.at += host.velocity() * tick_seconds
    book.pass_tick()
    if book.passengers[0].hold is :adrift { return :fell_short }
    if chaser.chase(host, spot) { return :landed }
  }
}

fn host_with_spot_at(species: Species, place: Vec2, heading: F32, speed: F32) -> Host {
  body = Body { species, at: Vec2.zero(), heading }
  at = place - body.place_of(species.spots()[0])
  Host { name: "Ada", body: Body { ..body, at }, errand: :roaming(Vec2.zero(), 0), speed }
}

test "a remora doesn't leap for a turtle that's a hair out of its reach" {
  // The spot is 2400 mm ahead and leaves at 20.4 mm a tick, so it takes 41 ticks to catch.
  turtle = host_with_spot_at(:turtle, vec2(2.4, 0), 0, 1.224)
  expect try_for(turtle, 40 * 80) == :stayed
  expect try_for(turtle, 45 * 80) == :landed
}

test "however tired it is, a remora that leaps catches a host that holds its course" (seed: u16) {
  var rng = random.new(seed), leaps = 0
  for _ in 0..100 {
    ((x, y), (heading, speed)) = (rng.float32_pair(), rng.float32_pair())

    // No host is faster than a lured shark, at 3.6 meters a second.
    species = Species.all[rng.below(Species.all.size)]
    host = host_with_spot_at(species, (vec2(x, y) * 2 - 1) * 4, heading * 6.28, speed * 3.6)

    // It goes as soon as it has the energy to, which leaves it the least to spare.
    for energy in 0..=sprint.full_energy by 80 {
      outcome = try_for(host, energy)
      if outcome is :stayed { continue }
      expect outcome == :landed
      leaps += 1
      break
    }
  }

  expect leaps > 50
}

test "a sprinter ends up where it expected to, if the host holds its course" (
  x: i8,
  y: i8,
  heading: u8,
) {
  var host = host_with_spot_at(each(Species.all), vec2(F32(x), F32(y)) / 50, F32(heading) / 40, 1.5)
  var chaser = Remora { name: "Pip", at: Vec2.zero(), heading: 0, fussiness: 0 }
  spot = Spot { host: 0, place: 0 }
  var expected = List<Vec2>()
  loop {
    expected.push(chaser.meeting_place(host, spot))
    host.body.at += host.velocity() * tick_seconds
    if chaser.chase(host, spot) { break }
  }

  // That's how far the host swims in the two ticks by which a forecast can be out.
  expect expected.all(place => (place - chaser.at).length() < 0.051)
}
