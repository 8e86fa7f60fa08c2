// Who is riding where, and how much energy each remora has. Other modules can only change a
// Manifest through these methods, so the rules here hold whatever the animals decide to do.
import ./sprint { Energy, Sighting, full_energy }

// What riding costs in each tick.
const upkeep = 1

// A remora with no host picks up plankton, which is enough to get it aboard something but no more.
const foraged_per_tick = 6
const most_by_foraging = 5000

// What a rider that eats first takes from a bite. It buys about a meter of sprint.
const first_helping = 1000

// `place` numbers the attachment spots on one host.
pub data Spot { host: Int, place: Int }

pub type Hold = adrift | chasing(Spot) | riding(Spot)

// The spot that a remora is on, or is sprinting for.
pub fn Hold.spot(self) -> Spot? {
  match self {
    :adrift => none
    :chasing(spot) | :riding(spot) => spot
  }
}

pub data Passenger { hold: Hold, energy: Energy }

pub fn Passenger.rides(self, host: Int) -> Bool {
  // The claims about scraps and scrapes call this, so a slip here would be in them too.
  claim result == any place: Int { @hold == :riding(Spot { host, place }) }

  @hold is :riding(spot) and spot.host == host
}

// A remora's id is its position in `passengers`.
pub type Manifest { pub readonly passengers: List<Passenger> }
  // Each spot holds one passenger, and nobody sprints for a spot that another has or is after.
  claim every a, first in @passengers {
    every b, second in @passengers {
      a == b or first.hold is :adrift or first.hold.spot() != second.hold.spot()
    }
  }
  // Whatever `spot` may say, two remoras are never attached in the same place.
  claim every a, first in @passengers {
    every b, second in @passengers {
      a == b or first.hold is not :riding(_) or first.hold != second.hold
    }
  }
  // The rest are about every change, so a method that's added later has to keep them too.
  // Nobody dies, and nobody arrives.
  claim every method { @passengers.size == old @passengers.size }
  // A sprint only begins with a leap, which is where the forecast is made.
  claim every method except [leap] {
    every id, now in @passengers {
      now.hold is not :chasing(_) or (old @passengers).get(id)?.hold == now.hold
    }
  }
  // A ride only begins with a landing.
  claim every method except [land] {
    every id, now in @passengers {
      now.hold is not :riding(_) or (old @passengers).get(id)?.hold == now.hold
    }
  }
  // A ride only ends with a leap or a scrape.
  claim every method except [leap, scrape] {
    every id, before in old @passengers {
      before.hold is not :riding(_) or @passengers.get(id)?.hold == before.hold
    }
  }
  // Outside open water, scraps are the only food.
  claim every method except [share_scraps] {
    every id, before in old @passengers {
      before.hold is :adrift or (@passengers.get(id) is some(now) and now.energy <= before.energy)
    }
  }

// Every remora starts in open water, so the only way onto a host is by a leap.
pub fn Manifest.new(count: Size, energy: Energy) -> Manifest {
  claim result.passengers.size == count
  claim every passenger in result.passengers { passenger == Passenger { hold: :adrift, energy } }

  Manifest { passengers: List.filled(count, Passenger { hold: :adrift, energy }) }
}

pub fn Manifest.is_free(self, spot: Spot) -> Bool {
  claim result == every passenger in @passengers {
    passenger.hold != :riding(spot) and passenger.hold != :chasing(spot)
  }

  not @passengers.any(passenger => passenger.hold.spot() == spot)
}

pub fn Manifest.rider_count(self, host: Int) -> Size {
  claim result == @passengers.filter(passenger => passenger.rides(host)).size

  @passengers.count(passenger => passenger.rides(host))
}

pub fn Manifest.is_chased(self, host: Int) -> Bool {
  @passengers.any(passenger => passenger.hold is :chasing(spot) and spot.host == host)
}

spec fn only_one_differs(before: Manifest, after: Manifest, id: Int) -> Bool {
  after.passengers.size == before.passengers.size and every other, passenger in before.passengers {
    other == id or after.passengers[other] == passenger
  }
}

// Lets go and sprints for a spot, but only if it's free and the remora predicts that it can get
// there on the energy that it has. Returns whether it went.
pub fn Manifest.leap(edit self, id: Size, spot: Spot, sighting: Sighting) -> Bool {
  require id < @passengers.size
  spec before = old @passengers[id]

  claim result == (old @is_free(spot) and sprint.can_catch(sighting, before.energy))
  claim @passengers[id].hold == if result { :chasing(spot) } else { before.hold }
  claim @passengers[id].energy == before.energy
  claim only_one_differs(old self, self, id)

  if not @is_free(spot) or sprint.forecast(sighting, @passengers[id].energy) is none {
    return false
  }

  @passengers[id].hold = :chasing(spot)
  true
}

// Attaches a sprinting remora to the spot that it leapt for.
pub fn Manifest.land(edit self, id: Size) {
  require id < @passengers.size
  spec before = old @passengers[id]

  claim @passengers[id].hold
    == if before.hold is :chasing(spot) { :riding(spot) } else { before.hold }
  claim @passengers[id].energy == before.energy
  claim only_one_differs(old self, self, id)

  if @passengers[id].hold is :chasing(spot) { @passengers[id].hold = :riding(spot) }
}

// Knocks one of a host's riders into open water and returns its id, or none if it has no riders.
pub fn Manifest.scrape(edit self, host: Int) -> Size? {
  claim (result is none) == (old @rider_count(host) == 0)
  claim if result is none { identical(self, old self) }
  claim if result is some(id) {
    id < @passengers.size
      and (old @passengers)[id].rides(host)
      and @passengers[id] == Passenger { hold: :adrift, energy: (old @passengers)[id].energy }
      and only_one_differs(old self, self, id)
  }

  id = try @passengers.find_where(passenger => passenger.rides(host))
  @passengers[id].hold = :adrift
  id
}

// Charges each remora for one tick of what it's doing.
pub fn Manifest.pass_tick(edit self) {
  claim @passengers.size == old @passengers.size
  claim every id, before in old @passengers { is_fair_tick(before, @passengers[id]) }

  @passengers = @passengers.map(passenger => passenger.after_tick())
}

// Time never takes a rider off its host or feeds it, and a sprint lasts only while it's paid for.
spec fn is_fair_tick(before: Passenger, after: Passenger) -> Bool {
  match before.hold {
    :riding(_) => after.hold == before.hold and after.energy <= before.energy
    :chasing(_) if before.energy >= sprint.cost_per_tick =>
      after.hold == before.hold and after.energy == before.energy - sprint.cost_per_tick
    :chasing(_) => after.hold is :adrift and after.energy == before.energy
    :adrift => after.hold is :adrift and after.energy >= before.energy
  }
}

fn Passenger.after_tick(self) -> Passenger {
  match @hold {
    :riding(_) => Passenger { ..self, energy: max(@energy - upkeep, 0) }
    :chasing(_) if @energy < sprint.cost_per_tick => Passenger { ..self, hold: :adrift }
    :chasing(_) => Passenger { ..self, energy: @energy - sprint.cost_per_tick }
    :adrift if @energy < most_by_foraging => Passenger {
      ..self,
      energy: @energy + foraged_per_tick,
    }
    :adrift => self
  }
}

pub spec fn total_energy(passengers: [Passenger]) -> Int {
  passengers.sum(passenger => passenger.energy)
}

// Shares out the scraps that a host has dropped, and returns each remora's helping, by its id. The
// shares are even, unless `first` is one of its riders and would do better by eating first. Scraps
// are measured in the energy that they give. What's left over, or isn't wanted, sinks.
pub fn Manifest.share_scraps(edit self, host: Int, dropped: Size, first: Size?) -> List<Size> {
  claim @passengers.size == old @passengers.size, result.size == @passengers.size
  claim every id, before in old @passengers {
    result[id] == helping_due(old self, id, host, dropped, first)
      and @passengers[id].hold == before.hold
      and @passengers[id].energy == min(before.energy + result[id], full_energy)
  }

  // However the shares are worked out, all the remoras together gain no more than was dropped.
  claim total_energy(@passengers) - total_energy(old @passengers) <= dropped

  // Nor are they served more than that, and eating first never costs a rider anything.
  claim result.sum() <= dropped
  claim if first is some(id) and (old @passengers).get(id)?.rides(host) == true {
    result[id] >= dropped / old @rider_count(host)
  }

  helpings = @helpings(host, dropped, first)
  for id, helping in helpings {
    invariant total_energy(@passengers) - total_energy(old @passengers) <= helpings[..id].sum()

    @passengers[id].energy = min(@passengers[id].energy + helping, full_energy)
  }

  helpings
}

// README.md's rule for a bite, with its own figures.
pub spec fn helping_due(manifest: Manifest, id: Int, host: Int, dropped: Int, first: Size?) -> Int {
  riders = manifest.rider_count(host)
  is_pushed = first is some(eater) and manifest.passengers.get(eater)?.rides(host) == true
  if manifest.passengers.get(id)?.rides(host) != true {
    0
  } else if not is_pushed or dropped / riders >= 1000 {
    dropped / riders
  } else if first == id {
    min(dropped, 1000)
  } else {
    max(dropped - 1000, 0) / (riders - 1)
  }
}

fn Manifest.helpings(self, host: Int, dropped: Size, first: Size?) -> List<Size> {
  mouths = @rider_count(host)
  if first is some(id) and @passengers[id].rides(host) and dropped / mouths < first_helping {
    taken = min(dropped, first_helping)
    var helpings = @even_helpings(host, dropped - taken, mouths - 1)
    helpings[id] = taken
    return helpings
  }

  @even_helpings(host, dropped, mouths)
}

// Gives each of a host's riders what one of this many mouths would get.
fn Manifest.even_helpings(self, host: Int, scraps: Size, mouths: Size) -> List<Size> {
  share = if mouths == 0 { 0 } else { scraps / mouths }
  @passengers.map(passenger => if passenger.rides(host) { share } else { 0 })
}
