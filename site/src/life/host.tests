fn swim_for(
  edit host: Host,
  riders: Size,
  seconds: Int,
  edit rng: Rng,
  is_chased: Bool = false,
) -> List<Deed> {
  var deeds = List<Deed>()
  for tick in 0..seconds * ticks_per_second {
    if host.step(riders, is_chased, Vec2.zero(), clock.to_seconds(tick), edit rng) is some(deed) {
      deeds.push(deed)
    }
  }

  deeds
}

test "each rider slows a host down" {
  var rng = random.new(1), last_speed = F32.infinity()
  start = Host("Ada", each(Species.all), edit rng)
  for riders in 0..=start.capacity() {
    var host = Host { ..start, itch: 0, errand: :roaming(Vec2.zero(), 9999) }
    _ = swim_for(edit host, riders, 5, edit rng)
    expect host.speed < last_speed - 0.02
    last_speed = host.speed
  }
}

// Straight ahead of a host that's at the left of the lagoon and faces right.
const far_ledge = Ledge { at: vec2(12, 0), angle: 0 }

// One of each kind of errand. A new kind won't compile until it's in the match.
fn next_errand(errand: Errand) -> Errand? {
  match errand {
    :roaming(_, _) => :feeding(1, 99)
    :feeding(_, _) => :lured(vec2(12, 0))
    :lured(_) => :seeking_ledge(far_ledge)
    :seeking_ledge(_) => :scraping(Ledge { at: vec2(-9, 0), angle: 0 }, 99)
    :scraping(_, _) => none
  }
}

test "on every errand, each rider shortens the way that a host swims" {
  var rng = random.new(1), next: Errand? = :roaming(vec2(12, 0), 9999)
  body = Body { species: each(Species.all), at: vec2(-11, 0), heading: 0 }
  while next is some(errand) {
    var last_way = F32.infinity()
    for riders in 0..=body.species.spots().size {
      var host = Host { name: "Ada", body, errand }

      // With no riders, it would only keep on for a ledge if it were chased.
      _ = swim_for(edit host, riders, 4, edit rng, is_chased: true)
      way = (host.body.at - body.at).length()
      expect way < last_way * 0.985
      last_way = way
    }

    next = next_errand(errand)
  }
}

test "a lured host drops no scraps until it has reached the bait" {
  var rng = random.new(1)
  body = Body { species: each(Species.all), at: vec2(-11, 0), heading: 0 }
  var host = Host { name: "Ada", body, errand: :lured(vec2(7, 0)) }
  expect swim_for(edit host, 0, 2, edit rng).is_empty()
  expect swim_for(edit host, 0, 20, edit rng).any(deed => deed is :dropped(_))
}

test "the whale shark feeds anywhere in a lure's ring, and the others only near their lanes" {
  var rng = random.new(1)
  (species, range) = each((Species.whale_shark, 12.0), (:ray, 8.0), (:shark, 6.4), (:turtle, 4.6))
  for distance in [0, range - 0.1, range + 0.1] {
    body = Body { species, at: vec2(F32(distance), 0), heading: 0 }
    var host = Host { name: "Ada", body, errand: :lured(Vec2.zero()) }
    expect (host.step(0, false, Vec2.zero(), 0, edit rng) is some(:dropped(_)))
      == (distance < range)
  }
}

test "no bait turns a host aside from a ledge" {
  var rng = random.new(1)
  errand = each(Errand.seeking_ledge(far_ledge), Errand.scraping(far_ledge, 3))
  var host = Host { ..Host("Ada", :turtle, edit rng), errand }
  host.smell(vec2(0, 0), edit rng)
  expect host.errand == errand
}

test "a lightly loaded host feeds, and never bothers with a ledge" {
  var rng = random.new(2)
  var host = Host("Ada", each(Species.all), edit rng)
  deeds = swim_for(edit host, host.capacity() / 2, 240, edit rng)
  expect deeds.count(deed => deed is :dropped(_)) > 20
  expect not deeds.has(:rubbed)
}

test "an overloaded host gets to a ledge, and rubs there once for each rider at least" (seed: u8) {
  var rng = random.new(seed), rubs = 0
  var host = Host("Ada", each(Species.all), edit rng)
  for tick in 0..75 * ticks_per_second {
    if host.step(host.capacity(), false, Vec2.zero(), clock.to_seconds(tick), edit rng)
        is some(:rubbed) {
      expect (places.nearest_ledge(host.body.at).at - host.body.at).length() < 3.5
      rubs += 1
    }

    if rubs > 0 and not host.is_fed_up() { break }
  }

  expect rubs >= host.capacity() and host.itch == 0
}

test "a host that has had enough sets off for the nearest ledge" {
  var rng = random.new(1)
  ledge = each(places.ledges)
  body = Body { species: :turtle, at: ledge.at * 0.7, heading: 0 }
  var host = Host { name: "Ada", body, errand: :lured(Vec2.zero()), itch: 0.99 }
  _ = swim_for(edit host, host.capacity(), 1, edit rng)
  expect host.errand is :seeking_ledge(chosen) | :scraping(chosen, _) and chosen == ledge
}

test "a lured host of any kind keeps inside the ring, and feeds there" (seed: u8, x: i8, y: i8) {
  var rng = random.new(seed)
  species = each(Species.all)
  bait = lure.Lure { id: 0, at: places.pull_inside(vec2(F32(x), F32(y)) / 5, 0.8) }
  var host = Host { ..Host("Ada", species, edit rng), errand: :lured(bait.at) }
  riders = rng.below(host.capacity() / 2 + 1)

  // With the lure any further out, the reef can turn a host off its lane.
  has_room = places.outwardness(bait.at) <= if species is :whale_shark { 0.4 } else { 0.5 }
  _ = swim_for(edit host, riders, 45, edit rng)
  for _ in 0..300 {
    _ = swim_for(edit host, riders, 1, edit rng)
    is_inside = bait.is_near(host.body.at)
    if has_room { expect is_inside }

    // It takes a bite as soon as it has rested from the last, and so is always resting.
    if has_room or (species is :whale_shark and is_inside) { expect 0 < host.rest <= 14 * 60 }
  }
}
