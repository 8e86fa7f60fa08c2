import random
import shading { Vec2, vec2 }
import ../rules/manifest { Spot }
import ../rules/sprint { Energy }
import ./cast { domino, fig, honu, kite, mantilla, olive, sickle }
import ./host { memory }
import ./journey { Happening }
import ./lagoon {
  Lagoon, backdate_trip, bring_past, choice_of, lone_rider, mark_time, meeting_olive, olives_spot,
  scraped_off_olive, send_roaming, strand, send_to_a_ledge, unsettle, crowd, fig_riding, gains_from,
  scrape_off_everyone, set_sprinting, top_up,
}
import ./lookout
import ./watcher { Census, watch }

fn story(lagoon: Lagoon) -> List<Happening> { lagoon.journeys[0].legs.map(leg => leg.happening) }

fn finish_sprint(edit lagoon: Lagoon) {
  expect lagoon.is_sprinting(0)
  while lagoon.is_sprinting(0) { _ = watch(edit lagoon, 1) }
}

test "a sent remora leaps in the next tick, though it has just boarded and the ride is worse" {
  var lagoon = meeting_olive(5, true)
  unsettle(edit lagoon, 0)
  expect lookout.better_spots(lagoon, 0).is_empty()
  lagoon.send(0, olive)
  _ = watch(edit lagoon, 1)
  expect lagoon.manifest.passengers[0].hold == :chasing(olives_spot)
  mark = lookout.meeting_place(lagoon, 0) else panic("it's sprinting")
  expect (mark - lagoon.remoras[0].at).length().is_near(3.8, 0.05)

  finish_sprint(edit lagoon)
  expect story(lagoon) == [:reached(olive, lagoon.tick)] and lagoon.trip is none
  expect lagoon.journeys[0].rides == 1 and lagoon.changes == 1
}

test "it takes the nearest spot that it can catch, which needn't be the nearest of all" {
  (energy, speed, place) = each((9000, 1, 3), (3700, 3, 4))
  var lagoon = lone_rider(300, energy: energy)
  bring_past(edit lagoon, sickle, -3, 0, speed: F32(speed))
  lagoon.send(0, sickle)
  lagoon.step()
  expect lagoon.manifest.passengers[0].hold == :chasing(Spot { host: sickle, place })
}

test "it stays aboard while its destination is getting away" {
  var lagoon = meeting_olive(3, false)
  lagoon.send(0, olive)
  _ = watch(edit lagoon, 60)
  expect lagoon.host_of(0) == domino and lagoon.destination_of(0) == olive
}

// Remora 0 is hungry and bound for Olive, who is far off, and Kite is alongside with plenty.
fn tempted_by_kite() -> Lagoon {
  var lagoon = lone_rider(0)
  bring_past(edit lagoon, kite, 3, 5000)
  lagoon.send(0, olive)
  lagoon
}

test "it lets a better ride pass until its host is off to a ledge, and gives up after a minute" {
  var lagoon = tempted_by_kite()
  mark_time(edit lagoon, 300)
  expect lagoon.host_of(0) == domino
  expect lookout.catchable_spots(lagoon, 0).count(spot => spot.host == kite) == 6

  send_to_a_ledge(edit lagoon, domino)
  var unsent = copy lagoon
  unsent.cancel_trip()
  while lagoon.host_of(0) != kite {
    mark_time(edit lagoon, 1)
    mark_time(edit unsent, 1)
    expect lagoon.manifest == unsent.manifest and lagoon.tick < 400
  }

  mark_time(edit lagoon, 3599 - lagoon.tick)
  expect lagoon.trip == Trip { remora: 0, host: olive, began: 0 }
  mark_time(edit lagoon, 1)
  expect lagoon.trip is none and story(lagoon).last() == :gave_up(olive)
}

test "once a trip is canceled or given up, the remora chooses for itself again" {
  var lagoon = tempted_by_kite()
  is_canceled = each(false, true)
  if is_canceled { lagoon.cancel_trip() } else { backdate_trip(edit lagoon, 3599) }
  _ = watch(edit lagoon, 80)
  ending: List<Happening> = if is_canceled { [] } else { [:gave_up(olive)] }
  expect story(lagoon) == ending + [:boarded(kite)]
}

test "sending it again gives it a fresh minute, but sending it to its own host does nothing" {
  var lagoon = tempted_by_kite()
  lagoon.run(5)
  lagoon.send(0, domino)
  expect lagoon.trip == Trip { remora: 0, host: olive, began: 0 }
  host = each(olive, kite)
  lagoon.send(0, host)
  expect lagoon.trip == Trip { remora: 0, host, began: 5 }
}

// Remora 0 has leapt for Olive 59.8 seconds into its trip.
fn last_minute_leap() -> Lagoon {
  var lagoon = meeting_olive(3.7, true)
  lagoon.send(0, olive)
  backdate_trip(edit lagoon, 3587)
  _ = watch(edit lagoon, 1)
  lagoon
}

test "a sprint that outlasts the minute still reaches its destination" {
  var lagoon = last_minute_leap()
  finish_sprint(edit lagoon)
  lagoon.run(60)
  expect story(lagoon) == [:reached(olive, 3624)]
}

test "a sprint carries on when the trip is canceled, and ends as any other does" {
  var lagoon = last_minute_leap()
  lagoon.cancel_trip()
  finish_sprint(edit lagoon)
  expect story(lagoon) == [:boarded(olive)]
}

// Remora 0 is sprinting for Kite by its own choice when it's sent to a shark that's alongside.
fn sent_in_mid_sprint() -> Lagoon {
  var lagoon = lone_rider(0)
  bring_past(edit lagoon, kite, 2, 5000)
  expect choice_of(edit lagoon, 0)?.host == kite
  bring_past(edit lagoon, sickle, 3.5, 0)
  lagoon.send(0, sickle)
  lagoon
}

test "a sprint for another host carries on, and the remora goes on from there in the next tick" {
  var lagoon = sent_in_mid_sprint()
  finish_sprint(edit lagoon)
  expect lagoon.host_of(0) == kite
  _ = watch(edit lagoon, 1)
  finish_sprint(edit lagoon)
  expect story(lagoon) == [:boarded(kite), :reached(sickle, lagoon.tick)] and lagoon.changes == 2
}

test "if the minute runs out in a sprint for another host, the trip ends as that sprint does" {
  var lagoon = sent_in_mid_sprint()
  backdate_trip(edit lagoon, 3599)
  finish_sprint(edit lagoon)
  expect lagoon.trip is none and story(lagoon) == [:boarded(kite), :gave_up(sickle)]
}

test "a remora that's sent back to the host that scraped it off goes by way of another" {
  var lagoon = scraped_off_olive()
  lagoon.send(0, olive)
  while lagoon.host_of(0) != honu {
    expect not lookout.catchable_spots(lagoon, 0).any(spot => spot.host == olive)
    mark_time(edit lagoon, 1)
    expect lagoon.tick < 400
  }

  // It has forgiven her, but she's still at the ledge.
  mark_time(edit lagoon, 300)
  expect lagoon.host_of(0) == honu and lagoon.changes == 0

  bring_past(edit lagoon, olive, 0, 0)
  send_roaming(edit lagoon, olive)
  for x in [11, 15] { lagoon.drop_lure(vec2(F32(x), 0)) }
  _ = watch(edit lagoon, 1)
  finish_sprint(edit lagoon)
  expect story(lagoon) == [:scraped_off(olive), :boarded(honu), :reached(olive, lagoon.tick - 1)]
  expect lagoon.changes == 1 and lagoon.lures.map(lure => lure.changes) == [1, 0]
}

test "a miss doesn't end a trip" {
  var lagoon = meeting_olive(5, true)
  lagoon.send(0, olive)
  lagoon.step()
  strand(edit lagoon, 0, vec2(-10, 8))  // That's further than its energy will take it.
  finish_sprint(edit lagoon)
  expect story(lagoon) == [:missed(olive)] and lagoon.destination_of(0) == olive
}

test "the rules hold through one trip after another, with and without lures" {
  set_time_limit(3m)
  seed = each(1, 2)
  var lagoon = Lagoon(seed), rng = random.new(seed), seen = List<Census>()
  for second in 0..1200 {
    if second % 200 == 0 { lagoon.drop_lure(Vec2.zero()) }
    if lagoon.trip is none { lagoon.send(rng.below(36), rng.below(11)) }
    seen.push(watch(edit lagoon, 60))
  }

  expect seen.sum(census => census.arrivals) > 10 and seen.sum(census => census.detours) > 3
  expect seen.sum(census => census.trips_given_up) > 3
  expect seen.sum(census => census.first_helpings) > 50
  expect seen.sum(census => census.bites_taken_whole) > 3
}

fn arrivals_at_olive(has_lure: Bool) -> (Int, Int) {
  opening = Lagoon.opening()
  var sent = 0, arrived = 0
  for id in 0..opening.remoras.size {
    if opening.host_of(id) == olive { continue }
    var lagoon = copy opening
    if has_lure { lagoon.drop_lure(Vec2.zero()) }
    lagoon.send(id, olive)
    while lagoon.trip is not none { lagoon.step() }
    sent += 1
    if lagoon.journeys[id].legs.last()?.happening is some(:reached(_, _)) { arrived += 1 }
  }

  (arrived, sent)
}

test "with a lure in the middle, three quarters of the remoras reach Olive, and without it, fewer" {
  set_time_limit(3m)
  ((lured, sent), (unaided, _)) = (arrivals_at_olive(true), arrivals_at_olive(false))
  expect lured * 4 >= sent * 3 and unaided * 4 < sent * 3 and sent > 30
}

// ## Eating first

fn fig_bound_for_olive(host: Size, others: Int, energy: Energy = 2300) -> Lagoon {
  var lagoon = fig_riding(host, others, energy: energy)
  lagoon.send(fig, olive)
  lagoon
}

// The scraps that a remora remembers, if it has had no time to forget any.
fn meal_of(lagoon: Lagoon, id: Size) -> F32 { (lagoon.remoras[id].meals * memory).round() }

test "a tired remora on a trip takes 1,000 from a bite, and each rider remembers its own helping" {
  var lagoon = fig_bound_for_olive(kite, 3)
  expect gains_from(edit lagoon, kite, 1900) == [1000, 300, 300, 300]
  expect [fig, 0, 1, 2, 3].map(id => meal_of(lagoon, id)) == [1000, 300, 300, 300, 0]
}

test "what a rider has no room for sinks, and isn't passed on" {
  var lagoon = fig_bound_for_olive(kite, 3)
  top_up(edit lagoon, 0, 9900)
  expect gains_from(edit lagoon, kite, 1900) == [1000, 100, 300, 300]
  expect meal_of(lagoon, 0) == 300
}

test "the others split the rest, unless an even share would be 1,000 or more" {
  (host, others, scraps, own, theirs) = each(
    (domino, 9, 2000, 1000, 111),
    (domino, 2, 4400, 1466, 1466),
    (honu, 1, 1500, 1000, 500),
    (honu, 0, 1500, 1500, 0),
  )
  var lagoon = fig_bound_for_olive(host, others)
  expect gains_from(edit lagoon, host, scraps) == [own] + List.filled(others, theirs)
}

test "a bite of less than 1,000 goes to it whole, and so do the crumbs" {
  var lagoon = fig_bound_for_olive(honu, 2)
  expect gains_from(edit lagoon, honu, 650) == [650, 0, 0]
  expect [fig, 0, 1].map(id => meal_of(lagoon, id)) == [650, 0, 0]
  expect lagoon.events.last()?.kind == :bite(honu, [fig])
}

test "it eats first until it has its full sprint, which is judged before each bite" {
  var rested = fig_bound_for_olive(kite, 3, energy: 6240)
  expect gains_from(edit rested, kite, 1900) == [475, 475, 475, 475]

  var tired = fig_bound_for_olive(kite, 3, energy: 6239)
  expect gains_from(edit tired, kite, 1900) == [1000, 300, 300, 300]
  expect gains_from(edit tired, kite, 1900) == [475, 475, 475, 475]
}

test "it gets nothing from another host, whose own riders share evenly" {
  var lagoon = fig_bound_for_olive(kite, 3)
  crowd(edit lagoon, mantilla, 4)
  expect gains_from(edit lagoon, mantilla, 1900) == [475, 475, 475, 475]
  expect lagoon.manifest.passengers[fig].energy == 2300 and meal_of(lagoon, fig) == 0
}

test "in open water or in a sprint, it gets no part of any bite" {
  var lagoon = fig_bound_for_olive(kite, 0)
  scrape_off_everyone(edit lagoon, kite)
  crowd(edit lagoon, kite, 4)
  if each(false, true) {
    set_sprinting(edit lagoon, fig, Spot { host: kite, place: 0 })
  }

  expect gains_from(edit lagoon, kite, 1900) == [475, 475, 475, 475]
  expect lagoon.manifest.passengers[fig].energy == 2300 and meal_of(lagoon, fig) == 0
}

test "bites are even again once its trip is canceled or given up" {
  var lagoon = fig_bound_for_olive(kite, 3)
  if each(false, true) { lagoon.cancel_trip() } else { backdate_trip(edit lagoon, 3599) }
  mark_time(edit lagoon, 1)
  expect lagoon.trip is none and gains_from(edit lagoon, kite, 1900) == [475, 475, 475, 475]
}

test "they're even on its destination too, from the moment that it has reached her" {
  var lagoon = fig_bound_for_olive(kite, 3)
  bring_past(edit lagoon, olive, 1, 0)
  crowd(edit lagoon, olive, 3)
  for id in lagoon.remoras_on(olive) { unsettle(edit lagoon, id) }
  while lagoon.host_of(fig) != olive {
    mark_time(edit lagoon, 1)
    expect lagoon.tick < 60
  }

  expect gains_from(edit lagoon, olive, 1900) == [475, 475, 475, 475]
}
