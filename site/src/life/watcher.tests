// Runs a lagoon and checks each tick against README.md's rules, from what can be seen outside. It
// has its own figures and formulas, so that a slip in the lagoon's isn't repeated here.
import shading { Vec2 }
import ../rules/manifest { Passenger, Spot }
import ./host { Host, memory }
import ./journey { Happening }
import ./lagoon { Lagoon }
import ./lookout { could_leap_for }
import ./lure { Lure }
import ./remora { Remora }
import ./trip { Trip }

// What happened over a run. It shows that the checks had something to check.
pub data Census {
  leaps: Int = 0,
  transfers: Int = 0,
  misses: Int = 0,
  scrapes: Int = 0,
  shared_bites: Int = 0,
  first_helpings: Int = 0,
  bites_taken_whole: Int = 0,
  arrivals: Int = 0,
  detours: Int = 0,
  trips_given_up: Int = 0,
}

// `scraped_by` lasts until the remora has boarded another host, and `left_a_host` is about its
// latest leap.
data Past { scraped_by: Int?, left_a_host: Bool }

data Snapshot {
  hosts: List<Host>,
  remoras: List<Remora>,
  passengers: List<Passenger>,
  lures: List<Lure>,
  changes: Int,
  trip: Trip?,
}

fn snapshot(lagoon: Lagoon) -> Snapshot {
  Snapshot {
    hosts: lagoon.hosts,
    remoras: lagoon.remoras,
    passengers: lagoon.manifest.passengers,
    lures: lagoon.lures,
    changes: lagoon.changes,
    trip: lagoon.trip,
  }
}

pub fn watch(edit lagoon: Lagoon, ticks: Int) -> Census {
  var census = Census {}, was = snapshot(lagoon)
  var pasts = lagoon.remoras.map(remora => Past {
    scraped_by: remora.shunned,
    left_a_host: remora.is_changing,
  })

  for _ in 0..ticks {
    lagoon.step()
    now = snapshot(lagoon)
    check_scraps(was, now, edit census)
    for id in 0..now.remoras.size {
      check_motion(was, now, id)
      check_hold(was, now, id, edit pasts[id], edit census)
    }

    check_ledges(was, now)
    check_counts(was, now, pasts)
    if was.trip is some(trip) {
      check_sent_remora(trip, was, lagoon, edit census)
      check_ending(trip, lagoon, edit census)
    } else {
      expect now.trip is none
    }

    was = now
  }

  census
}

// ## Scraps

// The scraps that a memory of meals has taken in over one tick, while it faded.
fn scraps_added(before: F32, after: F32) -> F32 { (after - before) * memory + before / 60 }

// Each rider gets an even share of what its host was seen to drop, in energy and in its memory,
// unless one of them is on a trip and short of the 6,240 energy that six meters take.
fn check_scraps(was: Snapshot, now: Snapshot, edit census: Census) {
  var shares = List.filled(was.passengers.size, 0)
  for host_id, host in now.hosts {
    dropped =
      scraps_added(was.hosts[host_id].bounty, host.bounty).round().to_int() else panic("NaN")
    if dropped == 0 { continue }
    riders = riders_of(was, host_id)
    for id in riders { shares[id] = dropped / riders.size }
    if riders.size > 1 { census.shared_bites += 1 }

    sent = was.trip?.remora else continue
    if not riders.has(sent) or was.passengers[sent].energy >= 6240 { continue }
    if shares[sent] >= 1000 or riders.size == 1 { continue }
    for id in riders { shares[id] = max(dropped - 1000, 0) / (riders.size - 1) }
    shares[sent] = min(dropped, 1000)
    census.first_helpings += 1
    if dropped < 1000 { census.bites_taken_whole += 1 }
  }

  for id, share in shares {
    // A meal fades a little within its own tick.
    remembered = scraps_added(was.remoras[id].meals, now.remoras[id].meals)
    expect remembered.is_near(F32(share), 0.05 + F32(share) / 500)

    // Holding on costs a rider one unit in each tick. One that's scraped off has begun to forage.
    if was.passengers[id].hold is :riding(_) and now.passengers[id].hold is not :adrift {
      fed = min(was.passengers[id].energy + share, 10_000)
      expect fed - 1 <= now.passengers[id].energy <= fed
    }
  }
}

fn riders_of(seen: Snapshot, host: Int) -> List<Int> {
  var ids = List<Int>()
  for id, passenger in seen.passengers {
    if passenger.hold is :riding(spot) and spot.host == host { ids.push(id) }
  }

  ids
}

// ## Motion

// A place in the lagoon is held to a few thousandths of a millimeter.
const rounding: F32 = 0.00002

fn place_of(seen: Snapshot, spot: Spot) -> Vec2 {
  body = seen.hosts[spot.host].body
  body.place_of(body.species.spots()[spot.place])
}

// Nothing jumps, a rider is on its own spot, and each 80 mm of a sprint costs 80 energy.
fn check_motion(was: Snapshot, now: Snapshot, id: Size) {
  (before, after) = (was.passengers[id], now.passengers[id])
  moved = (now.remoras[id].at - was.remoras[id].at).length()
  expect moved < 0.2
  if after.hold is :riding(spot) { expect now.remoras[id].at == place_of(now, spot) }

  // A rider that leaps gets its first stride in the next tick, which is the first that it pays for.
  if before.hold is :riding(spot) and after.hold is :chasing(_) {
    expect now.remoras[id].at == place_of(now, spot)
  }

  if before.hold is not :chasing(_) { return }

  if after.hold is :adrift {
    expect before.energy < 80 and moved < 0.05
  } else {
    expect after.energy == before.energy - 80
    expect moved <= 0.08 + rounding
    expect after.hold is :riding(_) or moved >= 0.08 - rounding
  }
}

// ## Leaps, landings and scrapes

fn check_hold(was: Snapshot, now: Snapshot, id: Size, edit past: Past, edit census: Census) {
  (before, after) = (was.passengers[id].hold, now.passengers[id].hold)
  match (before, after) {
    (:riding(old_spot), :riding(spot)) => expect spot == old_spot
    (:riding(spot), :adrift) => {
      expect was.hosts[spot.host].errand is :scraping(_, _)
      past.scraped_by = spot.host
      census.scrapes += 1
    }
    (:riding(_) | :adrift, :chasing(spot)) => {
      offset = place_of(now, spot) - now.remoras[id].at
      expect can_afford(offset, now.hosts[spot.host].velocity(), now.passengers[id].energy)
      expect now.hosts[spot.host].errand is not :seeking_ledge(_) | :scraping(_, _)
      expect past.scraped_by != spot.host
      expect before is not :riding(left) or left.host != spot.host
      census.leaps += 1
      past.left_a_host = before is :riding(_)
      if past.left_a_host { census.transfers += 1 }
    }
    (:chasing(wanted), :chasing(spot)) => expect spot == wanted
    (:chasing(wanted), :riding(spot)) => {
      expect spot == wanted
      past.scraped_by = none
    }
    (:chasing(_), :adrift) => census.misses += 1
    (:adrift, :adrift | :riding(_)) => expect after is :adrift
  }
}

// The forecast again, but in meters and seconds. A remora sprints at 4.8 meters a second, which
// costs it 4800 energy a second. Rounding to millimeters can add up to 6 cm over a long sprint.
fn can_afford(offset: Vec2, drift: Vec2, energy: Int) -> Bool {
  seconds = F32(energy) / 4800
  (offset + drift * seconds).length() <= 4.8 * seconds + 0.06
}

// A host makes for a ledge for just as long as a remora rides it or sprints for it. Once it has
// begun to scrape it makes every rub, and it leaves with nobody aboard and no itch.
fn check_ledges(was: Snapshot, now: Snapshot) {
  for id, before in was.hosts {
    after = now.hosts[id]
    if before.errand is :scraping(_, rubs_left) {
      expect rubs_left == 1 or after.errand is :scraping(_, left) and left >= rubs_left - 1
    } else if before.is_fed_up() or after.is_fed_up() {
      expect after.is_fed_up() == was.passengers.any(passenger => passenger.hold.spot()?.host == id)
    }

    if before.is_fed_up() and not after.is_fed_up() {
      expect after.errand is :roaming(_, _) and after.itch == 0 and riders_of(now, id).is_empty()
    }
  }
}

// ## Counts

// The tally counts each remora that lands after leaving another host, and so does each lure that's
// within twelve meters of it.
fn check_counts(was: Snapshot, now: Snapshot, pasts: [Past]) {
  var changes = List<Vec2>()
  for id, past in pasts {
    has_landed = was.passengers[id].hold is :chasing(_) and now.passengers[id].hold is :riding(_)
    if has_landed and past.left_a_host { changes.push(now.remoras[id].at) }
  }

  expect now.changes == was.changes + changes.size
  for before in was.lures {
    after = now.lures.first_where(lure => lure.id == before.id) else continue
    expect after.changes == before.changes + changes.count(at => (at - after.at).length() < 12)
  }
}

// ## Trips

// It takes the first chance that it gets, and only leaves for another host if it has to.
fn check_sent_remora(trip: Trip, was: Snapshot, lagoon: Lagoon, edit census: Census) {
  before = was.passengers[trip.remora].hold
  if before is :chasing(_) { return }

  // A spot that another remora left in this tick may still have been taken in this one's turn.
  for spot in could_leap_for(lagoon, trip.remora) {
    expect spot.host != trip.host or was.passengers.any(other => other.hold.spot() == spot)
  }

  :chasing(spot) = lagoon.manifest.passengers[trip.remora].hold else return
  if spot.host == trip.host { return }
  expect before is not :riding(left)
    or lagoon.hosts[left.host].errand is :seeking_ledge(_) | :scraping(_, _)
  census.detours += 1
}

fn check_ending(trip: Trip, lagoon: Lagoon, edit census: Census) {
  (hold, ticks) = (lagoon.manifest.passengers[trip.remora].hold, lagoon.tick - trip.began)
  news = lagoon.journeys[trip.remora].legs
    .filter(leg => leg.tick == lagoon.tick)
    .map(leg => leg.happening)
  if hold is :riding(spot) and spot.host == trip.host {
    expect lagoon.trip is none and news == [Happening.reached(trip.host, ticks)]
    census.arrivals += 1
  } else if ticks >= 3600 and hold is not :chasing(_) {
    expect lagoon.trip is none and news.last() == :gave_up(trip.host)
    census.trips_given_up += 1
  } else {
    expect lagoon.trip == trip
      and not news.any(happening => happening is :reached(_, _) | :gave_up(_))
  }
}
