// All the animals together, and what passes between them in each tick.
import random { Rng }
import shading { Vec2, direction, smoothstep }
import ../rules/manifest { Manifest, Spot, helping_due, total_energy }
import ../rules/sprint
import ./cast
import ./clock
import ./event { Event }
import ./host { Deed, Host }
import ./journey { Journey }
import ./lookout
import ./lure { Lure }
import ./places
import ./remora { Remora }
import ./trip { Trip }

part claims

// How often a remora looks around, and a host marks its wake. They take turns, by their ids.
const ticks_between_looks = 20
const ticks_between_stirs = 6

const most_lures = 3

// A lure stays this far in from the reef, so that there's room to circle it.
const furthest_lure: F32 = 0.8

// An animal's id is its position in `hosts`, or in `remoras` and `journeys`. `changes` counts the
// times that a remora has leapt from one host and landed on another. Only one remora is on a trip
// at a time.
pub type Lagoon {
  pub readonly hosts: List<Host>,
  pub readonly remoras: List<Remora>,
  pub readonly journeys: List<Journey>,
  pub readonly manifest: Manifest,
  pub readonly lures: List<Lure> = [],
  pub readonly trip: Trip? = none,
  pub readonly events: List<Event> = [],
  pub readonly tick: Int = 0,
  pub readonly lures_dropped: Int = 0,
  pub readonly changes: Int = 0,
  rng: Rng,
}
  // The viewer never has more than three lures.
  claim @lures.size <= 3
  // No host begins to scrape unless a remora is riding it or sprinting for it. `run` is only steps.
  claim every method except [run] {
    every host: Int { has_cause_to_scrape(old self, self, host) }
  }
  // Only the viewer begins a trip, and nothing else changes where it's bound or restarts its clock.
  claim every method except [send] { @trip is none or @trip == old @trip }

// Each remora starts in the water beside a host, and finds its own way aboard.
pub fn Lagoon.new(seed: Int) -> Lagoon {
  var rng = random.new(seed), hosts = List<Host>(), remoras = List<Remora>()
  for (name, species) in cast.hosts { hosts.push(Host(name, species, edit rng)) }
  for id, name in cast.remoras {
    (heading, fussiness) = rng.float32_pair()
    at = hosts[id % hosts.size].body.at + direction(F32(id)) * 2
    remoras.push(Remora { name, at, heading, fussiness })
  }

  journeys = List.filled(remoras.size, Journey())
  Lagoon { hosts, remoras, journeys, manifest: Manifest(remoras.size, 7000), rng }
}

// The lagoon that the page opens on, which has run long enough for the remoras to get aboard.
pub fn Lagoon.opening() -> Lagoon {
  var lagoon = Lagoon(1)
  lagoon.run(20 * clock.ticks_per_second)
  lagoon.changes = 0
  lagoon
}

pub fn Lagoon.time(self) -> F32 { clock.to_seconds(@tick) }

// The host that a remora is attached to, if any.
pub fn Lagoon.host_of(self, id: Size) -> Int? {
  :riding(spot) = @manifest.passengers[id].hold else return none
  spot.host
}

pub fn Lagoon.is_sprinting(self, id: Size) -> Bool { @manifest.passengers[id].hold is :chasing(_) }

// The ids of a host's riders, or with none, of the remoras that are in the water.
pub fn Lagoon.remoras_on(self, host: Int?) -> List<Size> {
  var ids = List<Size>()
  for id in 0..@remoras.size {
    if @host_of(id) == host { ids.push(id) }
  }

  ids
}

pub fn Lagoon.run(edit self, ticks: Int) {
  for _ in 0..ticks { @step() }
}

pub fn Lagoon.step(edit self) {
  // The animals move in order, and the tick is charged for before any remora does.
  claim has_one_turn_each_and_one_charge(old self)
  claim before Lagoon.move_host(_, id) { id == Lagoon.move_host.calls.size }
  claim before Lagoon.move_remora(_, id) {
    Manifest.pass_tick returned _ and id == Lagoon.move_remora.calls.size
  }

  // A remora looks around after it has moved, so a leap gets no stride before it's charged for one.
  claim before Lagoon.look_for_destination(_, id) { last Lagoon.move_remora(_, id) returned _ }
  claim before Lagoon.look_around(lagoon, id) {
    last Lagoon.move_remora(_, id) returned _ and may_choose_for_itself(old self, lagoon, id)
  }

  @tick += 1
  @age_lures()
  now = @tick
  @events.retain(recent => now - recent.tick < event.lifetime_ticks)
  for id in 0..@hosts.size {
    invariant every host: Int { has_cause_to_scrape(old self, self, host) }
    invariant has_no_new_holds(old @manifest, @manifest)

    @move_host(id)
  }

  // A sprint is paid for before it's swum.
  holds = @manifest.passengers.map(passenger => passenger.hold)
  @manifest.pass_tick()
  for id, hold in holds {
    if hold is :chasing(_) and @manifest.passengers[id].hold is :adrift { @miss(id) }
    @move_remora(id)

    // One that began the tick in a sprint has spent it, even if it has landed.
    if hold is not :chasing(_) { @look_for_destination(id) }
    if (@tick + id) % ticks_between_looks == 0 and not @is_sitting_tight(id) { @look_around(id) }
    @journeys[id].record(@remoras[id].at, @manifest.passengers[id].hold, @tick)
  }

  @end_trip_if_over()
}

fn Lagoon.report(edit self, take kind: event.Kind, at: Vec2) {
  @events.push(Event { kind, at, tick: @tick })
}

// ## Lures

// If there are too many, the oldest goes.
pub fn Lagoon.drop_lure(edit self, at: Vec2) {
  if @lures.size == most_lures { _ = @lures.remove(0) }
  @lures.push(Lure { id: @lures_dropped, at: places.pull_inside(at, furthest_lure) })
  @lures_dropped += 1
}

pub fn Lagoon.tow_lure(edit self, id: Int, to: Vec2) {
  for edit bait in @lures {
    if bait.id == id { bait.at = places.pull_inside(to, furthest_lure) }
  }
}

pub fn Lagoon.lift_lure(edit self, id: Int) { @lures.retain(bait => bait.id != id) }

fn Lagoon.age_lures(edit self) {
  for edit bait in @lures { bait.age += 1 }
  @lures.retain(bait => bait.age < lure.lifetime_ticks)
}

fn Lagoon.bait_smelled_from(self, at: Vec2) -> Vec2? {
  in_range = @lures.filter(bait => (bait.at - at).length() < bait.reach())
  (try in_range.min_by(bait => (bait.at - at).length())).at
}

// ## Hosts

fn Lagoon.move_host(edit self, id: Size) {
  claim has_no_new_holds(old @manifest, @manifest)
  claim Host.step.calls.size == 1
  claim before Host.step(host, riders, _, _, _, _) {
    is_host_with_riders(old self, id, host, riders)
  }

  claim shares_out_its_bite(old self, self, id)
  claim remoras_gain_no_more_than_it_dropped(old self, self)
  claim before Manifest.share_scraps(_, host, scraps, first) {
    is_its_bite(old self, id, host, scraps, first)
  }

  claim makes_for_its_ledge_while_wanted(old self, self, id)
  claim before Manifest.scrape(_, host) { host == id and last Host.step returned some(:rubbed) }

  @hosts[id].smell(@bait_smelled_from(@hosts[id].body.at), edit @rng)
  (riders, nudge, time) = (@manifest.rider_count(id), @nudge_for(id), @time())
  match @hosts[id].step(riders, @manifest.is_chased(id), nudge, time, edit @rng) {
    some(:dropped(scraps)) => @feed_riders(id, scraps)
    some(:rubbed) => @scrape_rider(id)
    none => {}
  }

  if (@tick + id) % ticks_between_stirs == 0 {
    body = @hosts[id].body
    @report(:stir(direction(body.heading).perpendicular() * (body.species.radius * 0.6)), body.at)
  }
}

// Hosts can pass over one another, but would rather not.
fn Lagoon.nudge_for(self, id: Size) -> Vec2 {
  body = @hosts[id].body
  var nudge = Vec2.zero()
  for other in @hosts {
    away = body.at - other.body.at
    room = body.species.radius + other.body.species.radius
    nudge += away.normalize_or_zero() * (smoothstep(room * 1.5, room * 0.5, away.length()) * 1.6)
  }

  nudge
}

fn Lagoon.feed_riders(edit self, host: Size, scraps: Size) {
  helpings = @manifest.share_scraps(host, scraps, @first_to_eat())
  riders = @remoras_on(host).filter(id => helpings[id] > 0)
  for id in riders { @remoras[id].eat(helpings[id]) }
  @report(:bite(host, riders), @hosts[host].body.mouth())
}

fn Lagoon.scrape_rider(edit self, host: Size) {
  claim every Manifest.scrape returned scraped {
    if scraped is some(id) { @remoras.get(id)?.shunned == host }
  }

  @report(:rub, @hosts[host].body.at)
  id = @manifest.scrape(host) else return
  @remoras[id].shunned = host
  outward = (@remoras[id].at - @hosts[host].body.at).normalize_or_zero()
  @remoras[id].tumble((outward + direction(F32(@rng.float()) * 6) * 0.5) * 4)
}

// ## Remoras

fn Lagoon.move_remora(edit self, id: Size) {
  // Only a sprinter sprints: one stride, for its own spot.
  claim Remora.chase.calls.size <= 1
  claim before Remora.chase(chaser, host, spot) { is_its_sprint(old self, id, chaser, host, spot) }

  // A sprinter gets no free meters by clinging or wandering as well.
  claim before Remora.cling(_, _, spot) {
    (old @manifest.passengers).get(id)?.hold == :riding(spot)
  }

  claim before Remora.wander(_, _, _) { (old @manifest.passengers).get(id)?.hold == :adrift }

  // It's only aboard once it has got there.
  claim before Manifest.land(_, lander) { lander == id and last Remora.chase returned true }

  @remoras[id].pass_tick(lookout.is_at_a_lure(self, id))
  match @manifest.passengers[id].hold {
    :riding(spot) => @remoras[id].cling(@hosts[spot.host], spot)
    :chasing(spot) => {
      if @tick % 2 == 0 { @report(:wake, @remoras[id].at) }
      if @remoras[id].chase(@hosts[spot.host], spot) { @land(id) }
    }
    :adrift => @remoras[id].wander(lookout.where_to_wait(self, id), @time())
  }
}

fn Lagoon.land(edit self, id: Size) {
  // Each lure counts a change of hosts just when it lands within twelve meters.
  claim (old @remoras).get(id) is some(lander) and every k, before in old @lures {
    is_inside = (lander.at - before.at).length() < 12
    @lures.get(k)?.changes == before.changes + if lander.is_changing and is_inside { 1 } else { 0 }
  }

  @manifest.land(id)
  @report(:landing(id), @remoras[id].at)
  if not @remoras[id].is_changing { return }
  @changes += 1
  for edit bait in @lures {
    if bait.is_near(@remoras[id].at) { bait.changes += 1 }
  }
}

fn Lagoon.miss(edit self, id: Size) { @remoras[id].tumble(@remoras[id].velocity * 0.5) }

// The remora tries the better rides that it can see, best first. The manifest has the last word.
fn Lagoon.look_around(edit self, id: Size) {
  claim before Manifest.leap(_, leaper, spot, sighting) {
    leaper == id
      and may_choose_spot(old self, id, spot)
      and is_its_sighting(old self, id, spot, sighting)
  }

  hold = @manifest.passengers[id].hold
  if @remoras[id].pause > 0 or hold is :chasing(_) { return }

  spots = lookout.better_spots(self, id)
  for spot in spots {
    if @leap_for(id, spot) { return }
  }

  @remoras[id].thought = match spots.first() {
    some(best) => :cannot_catch(best.host)
    none => if hold is :adrift { :searching } else { :staying }
  }
}

// Returns whether it went.
fn Lagoon.leap_for(edit self, id: Size, spot: Spot) -> Bool {
  was_riding = @host_of(id) is not none
  if not @manifest.leap(id, spot, @remoras[id].sight_of(@hosts[spot.host], spot)) { return false }
  @remoras[id].is_changing = was_riding
  @report(:leap, @remoras[id].at)
  true
}

// ## Trips

// This replaces any other trip, unless the remora is already there.
pub fn Lagoon.send(edit self, id: Size, host: Size) {
  if @host_of(id) != host { @trip = Trip { remora: id, host, began: @tick } }
}

pub fn Lagoon.cancel_trip(edit self) { @trip = none }

pub fn Lagoon.destination_of(self, id: Size) -> Size? {
  trip = try @trip
  if trip.remora == id { trip.host } else { none }
}

// On a trip, a remora only chooses for itself in open water, or on a host that's off to a ledge.
pub fn Lagoon.is_sitting_tight(self, id: Size) -> Bool {
  @destination_of(id) is not none and @host_of(id) is some(host) and not @hosts[host].is_fed_up()
}

// A sent remora eats first while it's riding and has less than its full sprint.
pub fn Lagoon.first_to_eat(self) -> Size? {
  claim result == who_eats_first(self)

  id = (try @trip).remora
  is_tired = not sprint.has_full_sprint(@manifest.passengers[id].energy)
  if is_tired and @host_of(id) is not none { id } else { none }
}

// A sent remora looks in every tick, settled in or not, and takes the nearest spot that glows.
fn Lagoon.look_for_destination(edit self, id: Size) {
  claim before Manifest.leap(_, leaper, spot, sighting) {
    leaper == id
      and glows_on_its_destination(old self, id, spot)
      and is_its_sighting(old self, id, spot, sighting)
  }

  // A spot that glows is never refused.
  claim every Manifest.leap returned went { went }

  // For any other remora, this changes nothing.
  claim if (old @trip)?.remora != id { identical(self, old self) }

  host = @destination_of(id) else return
  spots = lookout.catchable_spots_on(self, id, host, @manifest.passengers[id].energy)
  if spots.first() is some(spot) { _ = @leap_for(id, spot) }
}

fn Lagoon.end_trip_if_over(edit self) {
  // A trip ends just when the remora is aboard, or has had a minute and isn't sprinting.
  claim if old @trip is some(trip) {
    (old @manifest.passengers).get(trip.remora) is some(own)
      and (@trip is none)
        == (own.rides(trip.host)
          or (old @tick - trip.began >= 3600 and own.hold is not :chasing(_)))
  } else {
    identical(self, old self)
  }

  trip = @trip else return
  if @host_of(trip.remora) == trip.host {
    @journeys[trip.remora].reach(trip.host, @tick - trip.began)
    @trip = none
  } else if trip.ticks_left(@tick) == 0 and not @is_sprinting(trip.remora) {
    @journeys[trip.remora].give_up(trip.host, @tick)
    @trip = none
  }
}
