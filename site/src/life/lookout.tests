import shading { vec2 }
import ../rules/manifest { Passenger }
import ./cast { domino, flint, olive, sickle, vesper }
import ./lagoon {
  bring_past, choice_of, crowd, lone_rider, meeting_olive, olives_spot, send_to_a_ledge, strand,
}

// The reef sharks are alike but for their names.
const sharks = [sickle, flint, vesper]

test "a remora leaves a crowded host for the same meals, and stays on an empty one" {
  var quiet = lone_rider(150)
  bring_past(edit quiet, sickle, 3, 150)
  var crowded = copy quiet
  crowd(edit crowded, domino, 9)

  expect choice_of(edit quiet, 0) is none
  expect choice_of(edit crowded, 0)?.host == sickle
}

test "each new neighbor lowers a remora's opinion of its ride, and another host's riders don't" {
  var lagoon = lone_rider(150)
  var last = rating(lagoon, 0) else panic("it has a ride")
  crowd(edit lagoon, sickle, 5)
  expect rating(lagoon, 0) == last

  for _ in 0..9 {
    crowd(edit lagoon, domino, 1)
    now = rating(lagoon, 0) else panic("it has a ride")
    expect now < last
    last = now
  }
}

test "of several better hosts it takes the richest, though that's the furthest" {
  var lagoon = lone_rider(0)
  first = each(0..3)
  (best, middling, worst) = (sharks[first], sharks[(first + 1) % 3], sharks[(first + 2) % 3])
  bring_past(edit lagoon, best, 3.5, 600)
  bring_past(edit lagoon, middling, -2.5, 300)
  bring_past(edit lagoon, worst, 1.5, 150)

  expect better_spots(lagoon, 0).map(spot => spot.host)
    == [best, middling, worst].flat_map(shark => List.filled(5, shark))
  expect choice_of(edit lagoon, 0)?.host == best
}

test "of two hosts that are as rich, it takes the one with fewer mouths" {
  var lagoon = lone_rider(0)
  (busy, empty) = each((sickle, flint), (flint, sickle))
  bring_past(edit lagoon, busy, 2, 600)
  bring_past(edit lagoon, empty, -3, 600)
  crowd(edit lagoon, busy, 2)
  expect choice_of(edit lagoon, 0)?.host == empty
}

test "it settles for the second best if it can't catch the best, or that one is full" {
  var lagoon = lone_rider(0, energy: 2500)
  bring_past(edit lagoon, flint, -1.5, 300)
  if each(false, true) {
    bring_past(edit lagoon, sickle, 4, 5000)
  } else {
    bring_past(edit lagoon, sickle, 1, 5000)
    crowd(edit lagoon, sickle, 5)
  }

  expect choice_of(edit lagoon, 0)?.host == flint
}

test "it leaps for the tail of a passing shark, if the nearer spots would outrun it" {
  // The spot alongside takes 45 ticks to catch, and the one at the tail only 40.
  var lagoon = lone_rider(0, energy: 3600)
  bring_past(edit lagoon, sickle, 3, 300, speed: 3)
  expect choice_of(edit lagoon, 0) == Spot { host: sickle, place: 4 }
}

test "a small gain is worth a leap near a lure, and nowhere else" {
  var lagoon = lone_rider(150)
  bring_past(edit lagoon, sickle, 3, 190)
  expect choice_of(edit lagoon, 0) is none
  lagoon.drop_lure(vec2(12.5, 0))
  expect choice_of(edit lagoon, 0) is none
  lagoon.drop_lure(vec2(11.5, 0))
  expect choice_of(edit lagoon, 0)?.host == sickle
}

test "even at a lure, a remora doesn't leap for a ride that's no better" {
  var lagoon = lone_rider(150)
  bring_past(edit lagoon, sickle, 3, 150)
  lagoon.drop_lure(Vec2.zero())
  expect choice_of(edit lagoon, 0) is none
}

test "a remora in open water takes even a poor and crowded ride" {
  var lagoon = lone_rider(0)
  crowd(edit lagoon, domino, 8)
  swimmer = lagoon.remoras_on(none)[0]
  strand(edit lagoon, swimmer, vec2(0, 2))
  expect choice_of(edit lagoon, swimmer)?.host == domino
}

test "a remora in open water makes for the nearest host that it could board" {
  var lagoon = lone_rider(0)
  for k, shark in sharks { bring_past(edit lagoon, shark, 6 - F32(k) * 1.5, 0) }
  strand(edit lagoon, 35, vec2(0, 7))
  ahead_of = lagoon.hosts.map(host => host.body.at + host.velocity() * 2)
  expect where_to_wait(lagoon, 35) == ahead_of[sickle]
  crowd(edit lagoon, sickle, 5)
  expect where_to_wait(lagoon, 35) == ahead_of[flint]
  send_to_a_ledge(edit lagoon, flint)
  expect where_to_wait(lagoon, 35) == ahead_of[vesper]
}

// ## What it can catch

test "with a range of 4 m, a spot can be caught at 5 m and coming, but not at 3 m and going" {
  expect catchable_spots(meeting_olive(5, true), 0) == [olives_spot]
  expect catchable_spots(meeting_olive(3, false), 0).is_empty()
}

test "a spot beyond six meters can't be leapt for, though the forecast is a catch" {
  expect catchable_spots_on(meeting_olive(5.99, true), 0, olive, 10_000) == [olives_spot]
  far = meeting_olive(6.01, true)
  expect sprint.forecast(far.remoras[0].sight_of(far.hosts[olive], olives_spot), 10_000) == 58
  expect catchable_spots_on(far, 0, olive, 10_000).is_empty()
}

test "nor can one that's taken, or on a host that's off to a ledge" {
  var lagoon = meeting_olive(5, true)
  if each(false, true) { crowd(edit lagoon, olive, 1) } else { send_to_a_ledge(edit lagoon, olive) }
  expect catchable_spots(lagoon, 0).is_empty()
}

// ## A plain model

fn mouths_on(lagoon: Lagoon, host: Int) -> Int {
  lagoon.manifest.passengers.count(other => other.hold is :riding(spot) and spot.host == host)
}

// The rides that a remora could catch and would gain by, each with its rating. It makes a forecast
// for every spot in sight, and takes only that and the formula for a rating from the real code.
fn chances(lagoon: Lagoon, id: Size) -> List<(Spot, F32)> {
  (seeker, passenger) = (lagoon.remoras[id], lagoon.manifest.passengers[id])
  is_lured = lagoon.lures.any(lure => (lure.at - seeker.at).length() < 12)
  margin = if is_lured { judgment.worth_leaping_at_a_lure } else { judgment.worth_leaping }

  var found = List<(Spot, F32)>()
  for host_id, host in lagoon.hosts {
    if host.errand is :seeking_ledge(_) | :scraping(_, _) or seeker.shunned == host_id { continue }
    mouths = mouths_on(lagoon, host_id) + 1
    promise = judgment.rate(host, host.bounty / F32(mouths), mouths, seeker.fussiness)
    if passenger.hold is :riding(own) {
      company = mouths_on(lagoon, own.host)
      present = judgment.rate(lagoon.hosts[own.host], seeker.meals, company, seeker.fussiness)
      if own.host == host_id or promise <= present + margin { continue }
    }

    var in_reach = List<(Spot, F32)>()
    for place, point in host.body.species.spots() {
      (spot, distance) =
        (Spot { host: host_id, place }, (host.body.place_of(point) - seeker.at).length())
      if distance >= 6 or not lagoon.manifest.is_free(spot) { continue }
      if sprint.forecast(seeker.sight_of(host, spot), passenger.energy) is none { continue }
      in_reach.push((spot, distance))
    }

    (nearest, _) = in_reach.min_by(((_, distance)) => distance) else continue
    found.push((nearest, promise))
  }

  found
}

test "in a running lagoon, each remora takes the best ride that it can catch, or stays" {
  set_time_limit(2m)
  var lagoon = Lagoon(each(1, 2, 3)), leaps = 0, dilemmas = 0
  for round in 0..1000 {
    lagoon.run(11)
    if round % 400 == 200 { lagoon.drop_lure(vec2(3, -2)) }
    for id in 0..lagoon.remoras.size {
      if lagoon.manifest.passengers[id].hold is :chasing(_) { continue }
      open = if lagoon.remoras[id].pause > 0 { [] } else { chances(lagoon, id) }
      best = open.map(((_, promise)) => promise).max()
      expect choice_of(edit lagoon, id) == open.first_where(((_, promise)) => promise == best)?.0
      if open.size > 0 { leaps += 1 }
      if open.size > 1 { dilemmas += 1 }
    }
  }

  expect leaps > 50 and dilemmas > 5
}

// Tries every spot in the lagoon against README.md's rule for a spot that glows.
pub fn could_leap_for(lagoon: Lagoon, id: Size) -> List<Spot> {
  (seeker, Passenger { hold, energy }) = (lagoon.remoras[id], lagoon.manifest.passengers[id])
  var found = List<Spot>()
  if hold is :chasing(_) or (hold is :adrift and seeker.pause > 0) { return found }
  for host_id, host in lagoon.hosts {
    if host.errand is :seeking_ledge(_) | :scraping(_, _) or seeker.shunned == host_id { continue }
    if hold is :riding(own) and own.host == host_id { continue }
    for place, point in host.body.species.spots() {
      spot = Spot { host: host_id, place }
      if (host.body.place_of(point) - seeker.at).length() >= 6 { continue }
      if lagoon.manifest.passengers.any(other => other.hold.spot() == spot) { continue }
      if sprint.forecast(seeker.sight_of(host, spot), energy) is not none { found.push(spot) }
    }
  }

  found
}

test "in a running lagoon, the spots that glow are all those that could be leapt for, and no more" {
  set_time_limit(2m)
  var lagoon = Lagoon(each(1, 2)), glows = 0, dazes = 0
  for tick in 1..=9000 {
    if tick == 5400 { lagoon.drop_lure(vec2(3, -2)) }
    lagoon.step()
    if tick % 19 != 0 { continue }
    for id in 0..lagoon.remoras.size {
      spots = catchable_spots(lagoon, id)
      expect spots.sorted_by(spot => (spot.host, spot.place)) == could_leap_for(lagoon, id)
      glows += spots.size
      if lagoon.remoras[id].is_dazed() { dazes += 1 }
    }
  }

  expect glows > 5000 and dazes > 50
}
