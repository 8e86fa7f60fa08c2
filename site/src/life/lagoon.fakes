// Helpers that stage a lagoon for any test, which imports them from ./lagoon. They're in this file
// since it may change the lagoon's private fields, and no build includes it.
import shading { vec2 }
import ./cast { domino, fig, honu, olive, sickle }
import ./species

pub const olives_spot = Spot { host: olive, place: 0 }

// ## Scenes

// Remora 0 is alone on the whale shark, in the middle. All the other animals are out of its sight.
pub fn lone_rider(meals: F32, energy: sprint.Energy = 9000) -> Lagoon {
  var lagoon = Lagoon(1)
  for edit host in lagoon.hosts {
    (host.body.at, host.body.heading, host.itch) = (vec2(-18, 0), 0, 0)
  }

  for edit other in lagoon.remoras { other.at = vec2(18, 0) }
  lagoon.hosts[domino].body.at = vec2(-2.2, 0)
  lagoon.manifest = Manifest(lagoon.remoras.size, energy)
  seat(edit lagoon, 0, Spot { host: domino, place: 2 })
  (lagoon.remoras[0].meals, lagoon.remoras[0].fussiness) = (meals, 0.5)
  lagoon
}

// Fig has this much energy, and shares a host with some others, who have the same.
pub fn fig_riding(host: Size, others: Int, energy: sprint.Energy = 2300) -> Lagoon {
  var lagoon = lone_rider(0)
  lagoon.hosts[domino].body.at = vec2(-18, 0)
  bring_past(edit lagoon, host, 0, 0)
  lagoon.manifest = Manifest(lagoon.remoras.size, energy)
  seat(edit lagoon, fig, Spot { host, place: 0 })
  crowd(edit lagoon, host, others)
  lagoon
}

// Remora 0 is the lone rider, with the energy for a sprint of 4.0 meters. Olive has one free spot,
// which is `meters` ahead of it, and she swims straight at it or straight away at 1.5 m a second.
pub fn meeting_olive(meters: F32, is_coming: Bool) -> Lagoon {
  var lagoon = lone_rider(300, energy: 4300)
  heading: F32 = if is_coming { 3.14159 } else { 0 }
  body = species.Body { species: :turtle, at: Vec2.zero(), heading }
  at = lagoon.remoras[0].at + vec2(meters, 0) - body.place_of(body.species.spots()[0])
  edit host = lagoon.hosts[olive]
  (host.body, host.speed) = (species.Body { ..body, at }, 1.5)
  host.errand = :roaming(at + direction(heading) * 99, minutes(9))
  crowd(edit lagoon, olive, 3)
  for id in lagoon.remoras_on(olive) { unsettle(edit lagoon, id) }  // Or they'd make room.
  lagoon
}

// Olive has just scraped remora 0 off, in the middle, and Honu is the only other host in sight.
pub fn scraped_off_olive() -> Lagoon {
  var lagoon = lone_rider(0)
  lagoon.hosts[domino].body.at = vec2(-18, 0)
  bring_past(edit lagoon, olive, 0, 0)
  bring_past(edit lagoon, honu, 2, 0)
  seat(edit lagoon, 0, olives_spot)
  mark_time(edit lagoon, 1)
  lagoon.hosts[olive].errand = :scraping(places.ledges[1], 6)
  lagoon.scrape_rider(olive)
  lagoon
}

// ## Placing hosts

// Has a host swim by, `y` meters to the side of the middle.
pub fn bring_past(edit lagoon: Lagoon, host: Size, y: F32, bounty: F32, speed: F32 = 1) {
  edit passer = lagoon.hosts[host]
  (passer.body.at, passer.bounty, passer.speed) = (vec2(0, y), bounty, speed)
}

pub fn send_to_a_ledge(edit lagoon: Lagoon, host: Size) {
  lagoon.hosts[host].errand = :seeking_ledge(places.ledges[1])
}

pub fn send_roaming(edit lagoon: Lagoon, host: Size) {
  lagoon.hosts[host].errand = :roaming(vec2(15, 0), minutes(1))
}

// ## Placing remoras

fn seat(edit lagoon: Lagoon, id: Size, spot: Spot) {
  set_sprinting(edit lagoon, id, spot)
  lagoon.manifest.land(id)
  lagoon.remoras[id].cling(lagoon.hosts[spot.host], spot)
}

// Seats remoras that have no ride in a host's last free spots.
pub fn crowd(edit lagoon: Lagoon, host: Size, count: Int) {
  var left = count
  for place in reverse 0..lagoon.hosts[host].capacity() {
    spot = Spot { host, place }
    if left == 0 or not lagoon.manifest.is_free(spot) { continue }
    seat(edit lagoon, lagoon.remoras_on(none)[0], spot)
    left -= 1
  }
}

// Puts a remora that has no ride at a place.
pub fn strand(edit lagoon: Lagoon, id: Size, at: Vec2) { lagoon.remoras[id].at = at }

// Has a remora that has no ride sprint for a spot, from wherever it is.
pub fn set_sprinting(edit lagoon: Lagoon, id: Size, spot: Spot) {
  expect lagoon.manifest.leap(id, spot, sprint.Sighting { x: 0, y: 0, drift_x: 0, drift_y: 0 })
}

// Has a remora come aboard a second ago.
pub fn unsettle(edit lagoon: Lagoon, id: Size) {
  (lagoon.remoras[id].thought, lagoon.remoras[id].pause) = (:settling, 360)
}

// Has a remora eat by itself, on a host that has no riders, and then go back to its spot.
pub fn top_up(edit lagoon: Lagoon, id: Size, energy: sprint.Energy) {
  spot = lagoon.manifest.passengers[id].hold.spot() else panic("it's riding")
  seat(edit lagoon, id, Spot { host: sickle, place: 0 })
  _ = lagoon.manifest.share_scraps(sickle, energy - lagoon.manifest.passengers[id].energy, none)
  seat(edit lagoon, id, spot)
}

// ## Making things happen

// Has a remora look around at once, and returns the spot that it's then sprinting for.
pub fn choice_of(edit lagoon: Lagoon, id: Size) -> Spot? {
  lagoon.look_around(id)
  :chasing(spot) = lagoon.manifest.passengers[id].hold else return none
  spot
}

// Has a host drop a bite, and returns what each of its riders gained. Fig's gain comes first.
pub fn gains_from(edit lagoon: Lagoon, host: Size, scraps: Size) -> List<Int> {
  before = copy lagoon.manifest.passengers
  lagoon.feed_riders(host, scraps)
  lagoon.remoras_on(host)
    .sorted_by(id => id != fig)
    .map(id => Int(lagoon.manifest.passengers[id].energy) - before[id].energy)
}

pub fn scrape_off_everyone(edit lagoon: Lagoon, host: Size) {
  for _ in lagoon.remoras_on(host) { lagoon.scrape_rider(host) }
}

// ## Time

pub fn minutes(count: Int) -> Int { count * 60 * clock.ticks_per_second }

// Runs with every host held where it is, and kept from its food and from any itch.
pub fn mark_time(edit lagoon: Lagoon, ticks: Int) {
  hosts = copy lagoon.hosts
  for _ in 0..ticks {
    for edit host in lagoon.hosts { host.rest = 9 }
    lagoon.step()
    lagoon.hosts = hosts
  }
}

// Has a remora's trip begun this many ticks ago.
pub fn backdate_trip(edit lagoon: Lagoon, ticks: Int) {
  if edit lagoon.trip is some(trip) { trip.began = lagoon.tick - ticks }
}
