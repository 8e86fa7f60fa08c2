import ../rules/sprint
import ./watcher { watch }

fn minutes(count: Int) -> Int { count * 60 * clock.ticks_per_second }

test "left alone, remoras change hosts, seldom miss, and get scraped off" {
  var lagoon = Lagoon(each(1, 2, 3))
  census = watch(edit lagoon, minutes(4))
  expect census.transfers > 40 and census.scrapes > 12
  expect census.misses * 5 < census.leaps
  expect census.shared_bites > 300
}

test "after a long time, everyone is still in the lagoon and most remoras have a ride" {
  var lagoon = Lagoon(4)
  for _ in 0..30 {
    lagoon.run(minutes(1) / 2)
    expect lagoon.hosts.all(
      host => host.body.at.is_finite() and places.outwardness(host.body.at) < 1
    )
    expect lagoon.manifest.passengers.count(passenger => passenger.hold is :riding(_)) > 18
  }
}

test "riders remember no more of a meal than was dropped" {
  var lagoon = Lagoon(1)
  lagoon.run(180)
  for edit remora in lagoon.remoras { remora.meals = 0 }
  lagoon.feed_riders(0, 1000)
  expect 990 <= lagoon.remoras.sum(remora => remora.meals) * host.memory <= 1000.01
}

test "a lure gathers hosts, and at least doubles the changes" {
  var quiet = Lagoon(each(1, 2, 3))
  quiet.run(minutes(1))
  var busy = copy quiet
  busy.drop_lure(Vec2.zero())
  ticks = lure.lifetime_ticks - 1
  (usual, lured) = (watch(edit quiet, ticks), watch(edit busy, ticks))
  expect busy.hosts.count(host => host.body.at.length() < lure.interchange_radius) >= 7
  expect lured.transfers >= usual.transfers * 2
  expect usual.transfers < busy.lures[0].changes <= lured.transfers + 2
}

test "hosts go their own ways when the bait runs out" {
  var lagoon = Lagoon(1)
  lagoon.drop_lure(Vec2.zero())
  lagoon.run(lure.lifetime_ticks - 1)
  expect lagoon.hosts.any(host => host.errand is :lured(_))
  lagoon.step()
  expect lagoon.lures.is_empty() and not lagoon.hosts.any(host => host.errand is :lured(_))
}

test "a fourth lure replaces the first" {
  var lagoon = Lagoon(1)
  for k in 0..4 { lagoon.drop_lure(shading.vec2(F32(k), 0)) }
  expect lagoon.lures.map(bait => bait.at.x) == [1, 2, 3]
}

type Meddling = drop(x: i8, y: i8) | tow(id: u8, x: i8, y: i8) | lift(id: u8)

test "the rules hold however the viewer meddles" (seed: u8, meddlings: [Meddling; 5]) {
  set_time_limit(2m)
  var lagoon = Lagoon(seed)
  for meddling in meddlings {
    match meddling {
      :drop(x, y) => lagoon.drop_lure(shading.vec2(F32(x), F32(y)) / 4)
      :tow(id, x, y) => lagoon.tow_lure(id % 3, shading.vec2(F32(x), F32(y)) / 4)
      :lift(id) => lagoon.lift_lure(id % 3)
    }

    _ = watch(edit lagoon, 240)
  }
}

test "a remora doesn't go straight back to the host that scraped it off" {
  var lagoon = Lagoon(each(1, 2)), scrapes = 0
  lagoon.run(minutes(3))
  for journey in lagoon.journeys {
    for k in 1..journey.legs.size {
      :scraped_off(host) = journey.legs[k - 1].happening else continue
      expect journey.legs[k].happening != :boarded(host)
      scrapes += 1
    }
  }

  expect scrapes > 10
}

// One remora on the whale shark, with a well fed shark going by three meters away.
fn passing_shark(meals: F32, energy: sprint.Energy) -> Lagoon {
  var lagoon = Lagoon(1)
  lagoon.hosts.truncate(2)
  lagoon.remoras.truncate(1)
  lagoon.manifest = Manifest(1, energy)
  spot = manifest.Spot { host: 0, place: 2 }
  expect lagoon.manifest.leap(0, spot, sprint.Sighting { x: 0, y: 0, drift_x: 0, drift_y: 0 })
  lagoon.manifest.land(0)
  lagoon.remoras[0].cling(lagoon.hosts[0], spot)
  lagoon.remoras[0].meals = meals
  lagoon.hosts[1].body.at = lagoon.remoras[0].at + shading.vec2(0, 3)
  lagoon.hosts[1].bounty = 300
  lagoon.look_around(0)
  lagoon
}

test "a hungry remora leaps for a richer host, unless it's too tired, and a well fed one stays" {
  expect passing_shark(0, 9000).manifest.passengers[0].hold is :chasing(spot) and spot.host == 1

  tired = passing_shark(0, 1000)
  expect tired.host_of(0) == 0 and tired.remoras[0].thought == :cannot_catch(1)

  fed = passing_shark(300, 9000)
  expect fed.host_of(0) == 0 and fed.remoras[0].thought == :staying
}
