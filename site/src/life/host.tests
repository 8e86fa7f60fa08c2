fn swim_for(edit host: Host, riders: Size, seconds: Int, edit rng: Rng) -> List<Deed> {
  var deeds = List<Deed>()
  for tick in 0..seconds * ticks_per_second {
    if host.step(riders, Vec2.zero(), clock.to_seconds(tick), edit rng) is some(deed) {
      deeds.push(deed)
    }
  }

  deeds
}

test "each rider slows a host down" {
  var rng = random.new(1), last_speed = F32.infinity()
  start = Host("Ada", each(Species.all), edit rng)
  for riders in 0..=start.capacity() {
    var host = Host { ..start, itch: 0, errand: :roaming(Vec2.zero(), 9999) }
    _ = swim_for(edit host, riders, 5, edit rng)
    expect host.speed < last_speed - 0.02
    last_speed = host.speed
  }
}

test "a lightly loaded host feeds, and never bothers with a ledge" {
  var rng = random.new(2)
  var host = Host("Ada", each(Species.all), edit rng)
  deeds = swim_for(edit host, host.capacity() / 2, 240, edit rng)
  expect deeds.count(deed => deed is :dropped(_)) > 20
  expect not deeds.has(:rubbed)
}

test "an overloaded host gets to a ledge, and rubs there once for each rider at least" (seed: u8) {
  var rng = random.new(seed), rubs = 0
  var host = Host("Ada", each(Species.all), edit rng)
  for tick in 0..75 * ticks_per_second {
    if host.step(host.capacity(), Vec2.zero(), clock.to_seconds(tick), edit rng) is some(:rubbed) {
      expect (places.nearest_ledge(host.body.at).at - host.body.at).length() < 3.5
      rubs += 1
    }

    if rubs > 0 and not host.is_fed_up() { break }
  }

  expect rubs >= host.capacity() and host.itch == 0
}
