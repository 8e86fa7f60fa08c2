// What lagoon.stet's claims mean. Each is claimed there by name, so that the tick stays easy to
// read. `was` is the lagoon as the claiming function began, and `now` is how it leaves it.
part of lagoon

// ## The tick

spec fn has_one_turn_each_and_one_charge(was: Lagoon) -> Bool {
  Lagoon.move_host.calls.size == was.hosts.size
    and Lagoon.move_remora.calls.size == was.manifest.passengers.size
    and Manifest.pass_tick.calls.size == 1
}

// ## A host's turn

// No remora comes or goes, which `step` relies on to count their moves. Nor does one land or leap,
// so the later hosts see nothing that wasn't so when the tick began.
spec fn has_no_new_holds(was: Manifest, now: Manifest) -> Bool {
  now.passengers.size == was.passengers.size and every id, passenger in now.passengers {
    passenger.hold is :adrift or was.passengers.get(id)?.hold == passenger.hold
  }
}

// The count of its riders sets its drag and its itch.
spec fn is_host_with_riders(was: Lagoon, id: Int, host: Host, riders: Int) -> Bool {
  was.hosts.get(id) is some(own)
    and identical(host.body, own.body)
    and riders == was.manifest.rider_count(id)
}

// ## A bite

// This is the rule for a bite. Whatever the host drops is shared once, and each remora gains the
// helping that's due to it, or as much as it has room for. Who eats first is judged before the
// bite.
spec fn shares_out_its_bite(was: Lagoon, now: Lagoon, host: Int) -> Bool {
  Manifest.share_scraps.calls.size <= 1
    and (after Host.step returned some(:dropped(scraps)) {
      Manifest.share_scraps(host: host, dropped: scraps) called
    })
    and every Host.step returned deed {
      every id, own in was.manifest.passengers {
        helping = helping_due(was.manifest, id, host, scraps_of(deed), who_eats_first(was))
        now.manifest.passengers.get(id)?.energy == min(own.energy + helping, sprint.full_energy)
      }
    }
}

// The manifest is asked to share no other bite, and to let no other remora eat first.
spec fn is_its_bite(was: Lagoon, id: Int, host: Int, scraps: Size, first: Size?) -> Bool {
  host == id and last Host.step returned some(:dropped(scraps)) and first == who_eats_first(was)
}

// A remora eats first just when it's on a trip, riding and tired. Six meters take 6,240 energy,
// with three ticks to spare.
spec fn who_eats_first(lagoon: Lagoon) -> Size? {
  trip = try lagoon.trip
  own = try lagoon.manifest.passengers.get(trip.remora)
  if own.hold is :riding(_) and own.energy < 6240 { trip.remora } else { none }
}

// This holds whatever the rule may be.
spec fn remoras_gain_no_more_than_it_dropped(was: Lagoon, now: Lagoon) -> Bool {
  every Host.step returned deed {
    total_energy(now.manifest.passengers) - total_energy(was.manifest.passengers) <= scraps_of(deed)
  }
}

spec fn scraps_of(deed: Deed?) -> Int {
  if deed is some(:dropped(scraps)) { scraps } else { 0 }
}

// ## Ledges

spec fn is_wanted(lagoon: Lagoon, host: Int) -> Bool {
  any passenger in lagoon.manifest.passengers {
    passenger.hold is :riding(spot) | :chasing(spot) and spot.host == host
  }
}

spec fn has_cause_to_scrape(was: Lagoon, now: Lagoon, host: Int) -> Bool {
  now.hosts.get(host)?.errand is not some(:scraping(_, _))
    or was.hosts.get(host)?.errand is some(:scraping(_, _))
    or is_wanted(was, host)
}

// Otherwise it roams, and its itch is gone.
spec fn makes_for_its_ledge_while_wanted(was: Lagoon, now: Lagoon, host: Int) -> Bool {
  if was.hosts.get(host)?.errand is some(:seeking_ledge(ledge)) {
    now.hosts.get(host) is some(own)
      and if is_wanted(was, host) {
        own.errand is :seeking_ledge(goal) | :scraping(goal, _) and identical(goal, ledge)
      } else {
        own.errand is :roaming(_, _) and own.itch == 0
      }
  }
}

// ## A remora's turn

// The sprinter and its host are as they really are, and the manifest is keeping that spot for it.
spec fn is_its_sprint(was: Lagoon, id: Int, chaser: Remora, host: Host, spot: Spot) -> Bool {
  was.manifest.passengers.get(id)?.hold == :chasing(spot)
    and was.remoras.get(id) is some(own)
    and identical(chaser.at, own.at)
    and was.hosts.get(spot.host) is some(chased)
    and identical(host, chased)
}

// The forecast is made from what this remora sees of the spot that it would leap for.
spec fn is_its_sighting(was: Lagoon, id: Int, spot: Spot, sighting: sprint.Sighting) -> Bool {
  was.remoras.get(id) is some(seeker)
    and was.hosts.get(spot.host) is some(target)
    and sighting == seeker.sight_of(target, spot)
}

// It isn't in the middle of a sprint, and the host is neither off to a ledge nor shunned.
spec fn may_choose_spot(was: Lagoon, id: Int, spot: Spot) -> Bool {
  was.manifest.passengers.get(id) is some(own)
    and own.hold is not :chasing(_)
    and was.hosts.get(spot.host) is some(target)
    and target.errand is not :seeking_ledge(_) | :scraping(_, _)
    and was.remoras.get(id)?.shunned != spot.host
}

// ## Trips

// On a trip, a remora only chooses for itself in open water, or on a host that's off to a ledge.
spec fn may_choose_for_itself(was: Lagoon, now: Lagoon, id: Int) -> Bool {
  if was.trip?.remora == id and now.manifest.passengers.get(id)?.hold is some(:riding(spot)) {
    now.hosts.get(spot.host)?.errand is some(:seeking_ledge(_) | :scraping(_, _))
  }
}

spec fn glows_on_its_destination(was: Lagoon, id: Int, spot: Spot) -> Bool {
  was.trip is some(trip)
    and trip.remora == id
    and trip.host == spot.host
    and was.manifest.passengers.get(id) is some(own)
    and lookout.could_leap(was, id, spot, own.energy)
}
