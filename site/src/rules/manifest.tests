const touching = Sighting { x: 0, y: 0, drift_x: 0, drift_y: 0 }
const far_off = Sighting { x: 4000, y: 0, drift_x: 0, drift_y: 0 }

fn seat(edit manifest: Manifest, id: Size, host: Int, place: Int) {
  expect manifest.leap(id, Spot { host, place }, touching)
  manifest.land(id)
}

fn energies(manifest: Manifest) -> List<Int> { manifest.passengers.map(p => Int(p.energy)) }

test "a spot is taken from the moment that someone leaps for it, until they leave" {
  var manifest = Manifest(2, 5000)
  spot = Spot { host: 0, place: 0 }
  expect manifest.leap(0, spot, touching)
  expect not manifest.leap(1, spot, touching)
  manifest.land(0)
  expect not manifest.leap(1, spot, touching)
  expect manifest.scrape(0) == 0
  expect manifest.leap(1, spot, touching)
}

test "a rider that's too tired for a leap stays where it is" {
  var manifest = Manifest(1, 4239)
  seat(edit manifest, 0, 0, 0)
  expect not manifest.leap(0, Spot { host: 1, place: 0 }, far_off)
  expect manifest.passengers[0].rides(0)
}

test "a sprint that goes on for too long ends in open water" {
  var manifest = Manifest(1, 4240)
  expect manifest.leap(0, Spot { host: 1, place: 0 }, far_off)
  for _ in 0..53 { manifest.pass_tick() }
  expect manifest.passengers[0].hold is :chasing(_)
  manifest.pass_tick()
  expect manifest.passengers[0] == Passenger { hold: :adrift, energy: 0 }
}

test "a spent remora in open water gets back enough strength to leap" {
  var manifest = Manifest(1, 0)
  for _ in 0..900 { manifest.pass_tick() }
  expect manifest.leap(0, Spot { host: 0, place: 0 }, far_off)
}

test "scraps go to the host's own riders, and the odd ones sink" {
  var manifest = Manifest(5, 1000)
  seat(edit manifest, 0, 7, 0)
  seat(edit manifest, 1, 7, 1)
  seat(edit manifest, 2, 8, 0)
  expect manifest.leap(3, Spot { host: 7, place: 2 }, touching)

  expect manifest.share_scraps(7, 101, none) == [50, 50, 0, 0, 0]
  expect energies(manifest) == [1050, 1050, 1000, 1000, 1000]
  expect manifest.share_scraps(9, 101, none) == [0, 0, 0, 0, 0]
  _ = manifest.share_scraps(8, 50_000, none)
  expect energies(manifest) == [1050, 1050, full_energy, 1000, 1000]
}

// Remora 0 eats first, and they all ride one host.
fn helpings_among(riders: Size, dropped: Size) -> List<Size> {
  var manifest = Manifest(riders, 2300)
  for id in 0..riders { seat(edit manifest, id, 7, id) }
  helpings = manifest.share_scraps(7, dropped, 0)
  expect energies(manifest) == helpings.map(helping => 2300 + helping)
  helpings
}

test "a rider that eats first takes 1,000, unless an even share would be as much" {
  expect helpings_among(4, 1900) == [1000, 300, 300, 300]
  expect helpings_among(3, 2999) == [1000, 999, 999]
  expect helpings_among(3, 3002) == [1000, 1000, 1000]
  expect helpings_among(3, 3003) == [1001, 1001, 1001]
  expect helpings_among(1, 1500) == [1500]
}

test "it takes the whole of a smaller bite, and no more" {
  expect helpings_among(3, 1002) == [1000, 1, 1]
  expect helpings_among(3, 1001) == [1000, 0, 0]
  expect helpings_among(3, 650) == [650, 0, 0]
  expect helpings_among(1, 650) == [650]
  expect helpings_among(2, 0) == [0, 0]
}

test "a remora can't eat first at a host that it isn't riding" {
  var manifest = Manifest(5, 1000)
  seat(edit manifest, 0, 7, 0)
  seat(edit manifest, 1, 7, 1)
  seat(edit manifest, 2, 8, 0)
  expect manifest.leap(3, Spot { host: 7, place: 2 }, touching)
  expect manifest.share_scraps(7, 1200, each(2, 3, 4)) == [600, 600, 0, 0, 0]
}
