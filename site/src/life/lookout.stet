// What one remora can see of the lagoon, and where it would rather be. Nothing here changes
// anything.
import shading { Vec2 }
import ../rules/manifest { Spot }
import ../rules/sprint { Energy }
import ./judgment
import ./lagoon { Lagoon }
import ./remora
import ./trip { Trip }

// What a remora thinks of its ride, or none if it hasn't got one.
pub fn rating(lagoon: Lagoon, id: Size) -> F32? {
  (host, rider) = (try lagoon.host_of(id), lagoon.remoras[id])
  judgment.rate(lagoon.hosts[host], rider.meals, lagoon.manifest.rider_count(host), rider.fussiness)
}

pub fn is_at_a_lure(lagoon: Lagoon, id: Size) -> Bool {
  lagoon.lures.any(lure => lure.is_near(lagoon.remoras[id].at))
}

// The free spots in sight that are worth a leap, from the best host to the worst. A host's spots
// are all listed, since its nearest may be pulling away while another comes closer.
pub fn better_spots(lagoon: Lagoon, id: Size) -> List<Spot> {
  claim every spot in result { may_leap_for(lagoon, id, spot) }

  (seeker, to_beat) = (lagoon.remoras[id], rating_to_beat(lagoon, id))
  var found = List<(F32, Spot)>()
  for host_id, host in lagoon.hosts {
    invariant every entry in found { may_leap_for(lagoon, id, entry.1) }

    if not seeker.would_board(host_id, host) or lagoon.host_of(id) == host_id { continue }
    promise = judgment.rate_prospect(host, lagoon.manifest.rider_count(host_id), seeker.fussiness)
    if promise <= to_beat { continue }
    found.append(free_spots(lagoon, host_id, seeker.at).map(spot => (promise, spot)))
  }

  found.sorted_by(((promise, _)) => -promise).map(((_, spot)) => spot)
}

spec fn may_leap_for(lagoon: Lagoon, id: Int, spot: Spot) -> Bool {
  lagoon.hosts.get(spot.host) is some(host)
    and host.errand is not :seeking_ledge(_) | :scraping(_, _)
    and lagoon.remoras.get(id)?.shunned != spot.host
}

// Any ride is better than none.
fn rating_to_beat(lagoon: Lagoon, id: Size) -> F32 {
  present = rating(lagoon, id) else return -F32.infinity()
  present
    + if is_at_a_lure(lagoon, id) {
      judgment.worth_leaping_at_a_lure
    } else {
      judgment.worth_leaping
    }
}

// The spots that a remora could leap for now, better ride or not. Those are the ones that glow.
pub fn catchable_spots(lagoon: Lagoon, id: Size) -> List<Spot> {
  claim every spot in result {
    lagoon.manifest.passengers.get(id) is some(own) and could_leap(lagoon, id, spot, own.energy)
  }

  energy = lagoon.manifest.passengers[id].energy
  var found = List<Spot>()
  for host in 0..lagoon.hosts.size { found.append(catchable_spots_on(lagoon, id, host, energy)) }

  found
}

// The spots on one host that a remora could leap for now, if it had this much energy. The nearest
// comes first.
pub fn catchable_spots_on(lagoon: Lagoon, id: Size, host: Size, energy: Energy) -> List<Spot> {
  claim every spot in result { spot.host == host and could_leap(lagoon, id, spot, energy) }

  (seeker, target) = (lagoon.remoras[id], lagoon.hosts[host])
  if seeker.is_dazed() or lagoon.is_sprinting(id) { return [] }
  if not seeker.would_board(host, target) or lagoon.host_of(id) == host { return [] }
  free_spots(lagoon, host, seeker.at)
    .filter(spot => sprint.forecast(seeker.sight_of(target, spot), energy) is not none)
}

// The manifest would let the leap go ahead, and the remora is fit and willing to make it.
pub spec fn could_leap(lagoon: Lagoon, id: Int, spot: Spot, energy: Int) -> Bool {
  lagoon.remoras.get(id) is some(seeker)
    and lagoon.hosts.get(spot.host) is some(host)
    and lagoon.manifest.passengers.get(id) is some(own)
    and lagoon.manifest.is_free(spot)
    and sprint.can_catch(seeker.sight_of(host, spot), energy)
    and may_leap_for(lagoon, id, spot)
    and not own.rides(spot.host)
    and own.hold is not :chasing(_)
    and not (seeker.thought is :dazed and seeker.pause > 0)
}

// How a trip stands.
pub type Outlook =
  | sprinting
  | dazed
  | shunning
  | off_to_a_ledge
  | full
  | ready
  | too_tired
  | out_of_reach

pub fn outlook(lagoon: Lagoon, trip: Trip) -> Outlook {
  (id, host) = (trip.remora, trip.host)
  if lagoon.is_sprinting(id) { return :sprinting }
  if lagoon.remoras[id].is_dazed() { return :dazed }
  if lagoon.remoras[id].shunned == host { return :shunning }
  if lagoon.hosts[host].is_fed_up() { return :off_to_a_ledge }

  taken = lagoon.manifest.passengers.count(passenger => passenger.hold.spot()?.host == host)
  if taken == lagoon.hosts[host].capacity() { return :full }

  energy = lagoon.manifest.passengers[id].energy
  if not catchable_spots_on(lagoon, id, host, energy).is_empty() { return :ready }
  if not catchable_spots_on(lagoon, id, host, sprint.full_energy).is_empty() { return :too_tired }
  :out_of_reach
}

// Where a remora expects its sprint to end, or none if it isn't sprinting.
pub fn meeting_place(lagoon: Lagoon, id: Size) -> Vec2? {
  :chasing(spot) = lagoon.manifest.passengers[id].hold else return none
  lagoon.remoras[id].meeting_place(lagoon.hosts[spot.host], spot)
}

// The nearest comes first.
fn free_spots(lagoon: Lagoon, host: Size, from: Vec2) -> List<Spot> {
  claim every spot in result { spot.host == host and lagoon.manifest.is_free(spot) }

  var found = List<(F32, Spot)>()
  for place in 0..lagoon.hosts[host].capacity() {
    invariant every entry in found { entry.1.host == host and lagoon.manifest.is_free(entry.1) }

    spot = Spot { host, place }
    distance = (remora.place_of(lagoon.hosts[host], spot) - from).length()
    if distance < remora.sight and lagoon.manifest.is_free(spot) { found.push((distance, spot)) }
  }

  found.sorted_by(((distance, _)) => distance).map(((_, spot)) => spot)
}

// A remora with no ride makes for the water ahead of the nearest host that has room.
pub fn where_to_wait(lagoon: Lagoon, id: Size) -> Vec2 {
  seeker = lagoon.remoras[id]
  var goal = Vec2.zero(), least = F32.infinity()
  for host_id, host in lagoon.hosts {
    distance = (host.body.at - seeker.at).length()
    has_room = lagoon.manifest.rider_count(host_id) < host.capacity()
    if distance < least and has_room and seeker.would_board(host_id, host) {
      (goal, least) = (host.body.at + host.velocity() * 2, distance)
    }
  }

  goal
}
