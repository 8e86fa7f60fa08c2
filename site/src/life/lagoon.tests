import ./cast { domino, kite, mabel, sickle }
import ./watcher { watch }

test "left alone, remoras change hosts, seldom miss, and get scraped off" {
  var lagoon = Lagoon(each(1, 2, 3))
  census = watch(edit lagoon, minutes(4))
  expect census.transfers > 40 and census.scrapes > 12
  expect census.misses * 5 < census.leaps
  expect census.shared_bites > 300
}

test "after a long time, everyone is still in the lagoon and most remoras have a ride" {
  var lagoon = Lagoon(4)
  for _ in 0..30 {
    lagoon.run(minutes(1) / 2)
    expect lagoon.hosts.all(
      host => host.body.at.is_finite() and places.outwardness(host.body.at) < 1
    )
    expect lagoon.manifest.passengers.count(passenger => passenger.hold is :riding(_)) > 18
  }
}

test "through a long visit with lures, nobody is stranded or stuck, and nothing piles up" {
  set_time_limit(2m)
  var lagoon = Lagoon(5), rng = random.new(5)
  var last_ride = List.filled(lagoon.remoras.size, 0), last_ease = List.filled(lagoon.hosts.size, 0)
  for second in 0..900 {
    (x, y) = rng.float32_pair()
    anywhere = (shading.vec2(x, y) * 2 - 1) * 30
    if second % 25 == 0 { lagoon.drop_lure(anywhere) }
    if second % 7 == 0 { lagoon.tow_lure(lagoon.lures_dropped - 1, anywhere) }
    _ = watch(edit lagoon, clock.ticks_per_second)

    for id in 0..last_ride.size {
      if lagoon.host_of(id) is not none { last_ride[id] = second }
    }

    for id, host in lagoon.hosts {
      if not host.is_fed_up() { last_ease[id] = second }
    }

    // Over 32 hours of runs like this one, neither wait was ever as long as this.
    expect last_ride.all(then => second - then < 75) and last_ease.all(then => second - then < 35)
    expect lagoon.events.size < 1500 and lagoon.journeys.all(journey => journey.trail.size < 800)
  }
}

test "each remora's thread covers its own last two minutes" {
  var lagoon = Lagoon(1)
  lagoon.run(minutes(1))
  starts = lagoon.remoras.map(remora => remora.at)
  lagoon.run(minutes(2))
  for id, journey in lagoon.journeys {
    expect journey.trail.first()?.at == starts[id]
    expect journey.trail.last()?.at == lagoon.remoras[id].at
  }
}

test "a bite's crumbs go to that host's riders" {
  var lagoon = lone_rider(0)
  crowd(edit lagoon, sickle, 2)
  lagoon.feed_riders(sickle, 1000)
  expect lagoon.events.last()?.kind == :bite(sickle, [1, 2])
}

test "riders remember no more of a meal than was dropped" {
  var lagoon = Lagoon(1)
  lagoon.run(180)
  for edit remora in lagoon.remoras { remora.meals = 0 }
  lagoon.feed_riders(domino, 1000)
  expect 990 <= lagoon.remoras.sum(remora => remora.meals) * host.memory <= 1000.01
}

test "a lure gathers hosts, and at least doubles the changes" {
  var quiet = Lagoon(each(1, 2, 3))
  quiet.run(minutes(1))
  var busy = copy quiet
  busy.drop_lure(Vec2.zero())
  ticks = lure.lifetime_ticks - 1
  (usual, lured) = (watch(edit quiet, ticks), watch(edit busy, ticks))
  expect busy.hosts.count(host => host.body.at.length() < 9) >= 7
  expect lured.transfers >= usual.transfers * 2
  expect usual.transfers < busy.lures[0].changes <= lured.transfers + 2
}

test "hosts go their own ways when the bait runs out" {
  var lagoon = Lagoon(1)
  lagoon.drop_lure(Vec2.zero())
  lagoon.run(lure.lifetime_ticks - 1)
  expect lagoon.hosts.any(host => host.errand is :lured(_))
  lagoon.step()
  expect lagoon.lures.is_empty() and not lagoon.hosts.any(host => host.errand is :lured(_))
}

test "a fourth lure replaces the first" {
  var lagoon = Lagoon(1)
  for k in 0..4 { lagoon.drop_lure(shading.vec2(F32(k), 0)) }
  expect lagoon.lures.map(bait => bait.at.x) == [1, 2, 3]
}

type Meddling =
  | drop(x: i8, y: i8)
  | tow(id: u8, x: i8, y: i8)
  | lift(id: u8)
  | send(id: u8, host: u8)
  | cancel

test "the rules hold however the viewer meddles" (seed: u8, meddlings: [Meddling; 5]) {
  set_time_limit(2m)
  var lagoon = Lagoon(seed)
  for meddling in meddlings {
    match meddling {
      :drop(x, y) => lagoon.drop_lure(shading.vec2(F32(x), F32(y)) / 4)
      :tow(id, x, y) => lagoon.tow_lure(id % 3, shading.vec2(F32(x), F32(y)) / 4)
      :lift(id) => lagoon.lift_lure(id % 3)
      :send(id, host) => lagoon.send(id % 36, host % 11)
      :cancel => lagoon.cancel_trip()
    }

    _ = watch(edit lagoon, 240)
  }
}

test "a remora doesn't go straight back to the host that scraped it off" {
  var lagoon = Lagoon(each(1, 2)), scrapes = 0
  lagoon.run(minutes(3))
  for journey in lagoon.journeys {
    for k in 1..journey.legs.size {
      :scraped_off(host) = journey.legs[k - 1].happening else continue
      expect journey.legs[k].happening != :boarded(host)
      scrapes += 1
    }
  }

  expect scrapes > 10
}

test "with a lure kept in the middle, no host begins to scrape with nobody aboard or on the way" {
  set_time_limit(2m)
  var lagoon = Lagoon.opening(), visits = 0
  for tick in 0..minutes(5) {
    if tick % minutes(1) == 0 { lagoon.drop_lure(Vec2.zero()) }
    were_scraping = lagoon.hosts.map(host => host.errand is :scraping(_, _))
    wanted = lagoon.manifest.passengers.filter_map(passenger => passenger.hold.spot()?.host)
    lagoon.step()
    for id, host in lagoon.hosts {
      if were_scraping[id] or host.errand is not :scraping(_, _) { continue }
      expect wanted.has(id)
      visits += 1
    }
  }

  expect visits > 10
}

// ## Staged meetings

// One remora on the whale shark, with a well fed shark going by three meters away.
fn passing_shark(meals: F32, energy: sprint.Energy) -> Lagoon {
  var lagoon = lone_rider(meals, energy: energy)
  bring_past(edit lagoon, sickle, 3, 300)
  lagoon.look_around(0)
  lagoon
}

test "a hungry remora leaps for a richer host, unless it's too tired, and a well fed one stays" {
  expect passing_shark(0, 9000).manifest.passengers[0].hold is :chasing(spot)
    and spot.host == sickle

  tired = passing_shark(0, 1000)
  expect tired.host_of(0) == domino and tired.remoras[0].thought == :cannot_catch(sickle)

  fed = passing_shark(300, 9000)
  expect fed.host_of(0) == domino and fed.remoras[0].thought == :staying
}

test "a remora doesn't leap for a host that's off to a ledge, however rich it is" {
  var lagoon = lone_rider(0)
  bring_past(edit lagoon, sickle, 3, 5000)
  ledge = places.ledges[0]
  lagoon.hosts[sickle].errand =
    each(host.Errand.seeking_ledge(ledge), host.Errand.scraping(ledge, 3))
  lagoon.look_around(0)
  expect lagoon.host_of(0) == domino and lagoon.remoras[0].thought == :staying

  // Nor does one that has no ride at all.
  strand(edit lagoon, 1, Vec2.zero())
  lagoon.remoras[1].shunned = domino
  lagoon.look_around(1)
  expect lagoon.manifest.passengers[1].hold is :adrift and lagoon.remoras[1].thought == :searching
}

test "a remora forgives the host that scraped it off, once it has ridden another" {
  var lagoon = lone_rider(0)
  bring_past(edit lagoon, sickle, 3, 0)
  lagoon.hosts[domino].bounty = 5000
  lagoon.scrape_rider(domino)
  lagoon.remoras[0].pause = 0
  expect choice_of(edit lagoon, 0)?.host == sickle

  _ = watch(edit lagoon, 75)
  expect lagoon.host_of(0) == sickle
  expect lookout.better_spots(lagoon, 0).any(spot => spot.host == domino)
}

test "a remora that's already sprinting still lands, when its host sets off for a ledge" {
  var lagoon = passing_shark(0, 9000)
  send_to_a_ledge(edit lagoon, sickle)
  _ = watch(edit lagoon, 75)
  expect lagoon.host_of(0) == sickle and lagoon.hosts[sickle].is_fed_up()
}

test "a lure counts a change that lands 11.5 meters from it, and not one at 12.5" {
  (distance, counted) = each((11.5, 1), (12.5, 0))
  var lagoon = passing_shark(0, 9000)
  var rehearsal = copy lagoon
  while rehearsal.host_of(0) is none { rehearsal.step() }
  landing = rehearsal.remoras[0].at

  // The remora lands before the scent has reached its new host.
  lagoon.drop_lure(landing + shading.vec2(F32(distance), 0))
  _ = watch(edit lagoon, rehearsal.tick)
  expect lagoon.host_of(0) == sickle and lagoon.remoras[0].at == landing
  expect lagoon.changes == 1 and lagoon.lures[0].changes == counted
}

// How long a remora that has just landed on a poor host takes to leave it for a rich one alongside.
fn ticks_before_leaving(has_lure: Bool) -> Int {
  var lagoon = lone_rider(0), ticks = 0
  spot = manifest.Spot { host: domino, place: 2 }
  expect lagoon.remoras[0].chase(lagoon.hosts[domino], spot)
  if has_lure { lagoon.drop_lure(Vec2.zero()) }
  while lagoon.host_of(0) == domino and ticks < 1000 {
    // Both hosts are held where they are, and kept from their food.
    lagoon.hosts[domino].body.at = shading.vec2(-2.2, 0)
    bring_past(edit lagoon, sickle, 2, 600)
    for edit host in lagoon.hosts { (host.body.heading, host.rest) = (0, 9) }
    lagoon.step()
    ticks += 1
  }

  ticks
}

test "a remora gives a new ride a few seconds, and looks around sooner near a lure" {
  (usual, lured) = (ticks_before_leaving(false), ticks_before_leaving(true))
  expect 120 < lured and lured + 120 < usual < 600
}

test "a full host is scraped clean at a ledge, even with a lure beside it" {
  var lagoon = lone_rider(0), ticks = 0
  id = each(domino, sickle, kite, mabel)
  if id != domino { bring_past(edit lagoon, id, 3, 0) }
  crowd(edit lagoon, id, lagoon.hosts[id].capacity())
  if each(false, true) { lagoon.drop_lure(Vec2.zero()) }

  var has_scraped = false
  while not has_scraped or lagoon.hosts[id].is_fed_up() {
    // Its riders don't look around, so only the ledge can take them off.
    for rider in lagoon.remoras_on(id) { lagoon.remoras[rider].pause = 9 }
    _ = watch(edit lagoon, 1)
    if lagoon.hosts[id].errand is :scraping(_, _) { has_scraped = true }
    ticks += 1
    expect ticks < minutes(1) + 900
  }

  expect ticks > minutes(1) / 4 and lagoon.remoras_on(id).is_empty()
}

// ## Turning back

// Mabel is ten meters from the ledge that she's making for, with remora 1 as her only rider,
// and a well fed whale shark is alongside. If she `is_chased`, remora 0 is sprinting for her.
fn mabel_on_her_way(is_chased: Bool) -> Lagoon {
  var lagoon = lone_rider(0)
  bring_past(edit lagoon, mabel, -2.9, 600)
  crowd(edit lagoon, mabel, 1)
  if is_chased { expect choice_of(edit lagoon, 0)?.host == mabel }
  send_to_a_ledge(edit lagoon, mabel)
  (lagoon.hosts[mabel].itch, lagoon.hosts[domino].bounty) = (1, 5000)
  expect (places.ledges[1].at - lagoon.hosts[mabel].body.at).length().is_near(10, 0.05)
  lagoon
}

// Runs until Mabel is done with the ledge. No remora looks around meanwhile.
fn finish_with_the_ledge(edit lagoon: Lagoon) {
  while lagoon.hosts[mabel].is_fed_up() {
    for edit remora in lagoon.remoras { remora.pause = 9 }
    _ = watch(edit lagoon, 1)
    expect lagoon.tick < minutes(1)
  }
}

test "a host turns back in the tick after its last rider leaps, and can be boarded and lured" {
  var lagoon = mabel_on_her_way(false)
  expect choice_of(edit lagoon, 1)?.host == domino
  lagoon.step()
  expect lagoon.hosts[mabel].errand is :roaming(_, _) and lagoon.hosts[mabel].itch == 0
  expect lookout.better_spots(lagoon, 0).any(spot => spot.host == mabel)

  lagoon.drop_lure(Vec2.zero())
  _ = watch(edit lagoon, 120)
  expect lagoon.hosts[mabel].errand is :lured(_)
  expect not lagoon.events.any(event => event.kind is :rub) and lagoon.remoras[1].shunned is none
}

test "a host goes on to the ledge with just one rider, and scrapes it off" {
  var lagoon = mabel_on_her_way(false)
  finish_with_the_ledge(edit lagoon)
  expect lagoon.journeys[1].legs.last()?.happening == :scraped_off(mabel)
}

test "a host with no rider goes on for a sprinter, and scrapes it off once it has landed" {
  var lagoon = mabel_on_her_way(true)
  expect choice_of(edit lagoon, 1)?.host == domino
  finish_with_the_ledge(edit lagoon)
  expect lagoon.journeys[0].legs.map(leg => leg.happening) == [:boarded(mabel), :scraped_off(mabel)]
}

test "a host with no rider turns back in the tick after its sprinter misses" {
  var lagoon = mabel_on_her_way(true)
  expect choice_of(edit lagoon, 1)?.host == domino
  lagoon.remoras[0].at = shading.vec2(-10, 8)  // That's further than its energy will take it.
  finish_with_the_ledge(edit lagoon)
  expect lagoon.journeys[0].legs.map(leg => (leg.happening, leg.tick))
    == [(:missed(mabel), lagoon.tick - 1)]
  expect not lagoon.events.any(event => event.kind is :rub)
}

test "a host that has begun to scrape finishes, though its last rider leaps off" {
  var lagoon = mabel_on_her_way(false)
  lagoon.hosts[mabel].errand = :scraping(places.ledges[1], 6)
  expect choice_of(edit lagoon, 1)?.host == domino
  finish_with_the_ledge(edit lagoon)
  expect lagoon.events.count(event => event.kind is :rub) == 6
}

// ## The same at each visit

// The lagoon's whole past bears on these: changes, rides, energy, and millimeters from the middle.
fn fingerprint(lagoon: Lagoon) -> [Int; 4] {
  [
    lagoon.changes,
    lagoon.journeys.sum(journey => journey.rides),
    lagoon.manifest.passengers.sum(passenger => Int(passenger.energy)),
    lagoon.remoras.sum(remora => (remora.at.length() * 1000).to_int() else panic("NaN")),
  ]
}

// These figures were recorded from a run, so any change in how the animals behave shows here.
test "with no remora sent, the lagoon follows its recorded course, alone and then with a lure" {
  var lagoon = Lagoon.opening()
  lagoon.run(minutes(2))
  expect fingerprint(lagoon) == [64, 150, 61_719, 272_288]
  lagoon.drop_lure(Vec2.zero())
  lagoon.run(minutes(2))
  expect fingerprint(lagoon) == [158, 281, 98_021, 391_086]
}
