// A remora's body and its mind. Its spot and its energy are in the manifest.
import shading { Vec2, clamp, direction, sin }
import ../rules/manifest { Spot }
import ../rules/sprint { Sighting }
import ./clock { ease, tick_seconds, ticks_per_second }
import ./host { Host, memory }
import ./places
import ./steering { angle_of, turn_between }

const millimeters_per_meter: F32 = 1000

// The meters that a sprint covers in one tick, and the furthest that a remora looks for a new ride.
const stride = F32(sprint.speed) / millimeters_per_meter
pub const sight = stride * F32(sprint.longest_ticks)

const wandering_speed: F32 = 1.1

// How long a remora gives a new ride before it looks around, and how long a scraping dazes it.
const settling_ticks = 7 * ticks_per_second
const dazed_ticks = 3 * ticks_per_second

// What it made of things when it last looked around. A host is named by its id.
pub type Thought = settling | dazed | searching | staying | cannot_catch(host: Int)

// `meals` is the scraps a second that it has had lately. It doesn't look around until `pause` has
// counted down, in ticks. `is_changing` is whether its latest leap was from a host, and `shunned`
// is a host that has just scraped it off. `wriggle` is the angle that its tail has reached.
pub data Remora {
  name: Text,
  at: Vec2,
  heading: F32,
  fussiness: F32,
  velocity: Vec2 = Vec2.zero(),
  meals: F32 = 0,
  thought: Thought = :searching,
  pause: Int = 0,
  is_changing: Bool = false,
  shunned: Int? = none,
  wriggle: F32 = 0,
}

fn to_millimeters(meters: F32) -> sprint.Millimeters {
  (meters * millimeters_per_meter).round().to_int_clamped(-1_000_000, 1_000_000)
}

pub fn place_of(host: Host, spot: Spot) -> Vec2 {
  host.body.place_of(host.body.species.spots()[spot.place])
}

// What the remora can see of a spot, which is all that it has to make its forecast from.
pub fn Remora.sight_of(self, host: Host, spot: Spot) -> Sighting {
  (offset, drift) = (place_of(host, spot) - @at, host.velocity() * tick_seconds)
  Sighting {
    x: to_millimeters(offset.x),
    y: to_millimeters(offset.y),
    drift_x: to_millimeters(drift.x),
    drift_y: to_millimeters(drift.y),
  }
}

// An excited remora is quicker to look around again.
pub fn Remora.pass_tick(edit self, is_excited: Bool) {
  @meals = ease(@meals, 0, memory)
  @pause = max(@pause - (if is_excited { 2 } else { 1 }), 0)
}

pub fn Remora.eat(edit self, scraps: Size) { @meals += F32(scraps) / memory }

pub fn Remora.cling(edit self, host: Host, spot: Spot) {
  (@at, @velocity) = (place_of(host, spot), host.velocity())
  @animate(host.body.heading_at(host.body.species.spots()[spot.place].x), 4)
}

// Sprints one tick toward where it expects to meet the spot, and returns whether it's there. The
// host may have turned since the leap, so it makes a fresh forecast each time.
pub fn Remora.chase(edit self, host: Host, spot: Spot) -> Bool {
  // It lands just when the spot is within the 80 mm that one tick pays for.
  claim result == ((place_of(host, spot) - old @at).length() <= 0.08)
  claim if result { identical(@at, place_of(host, spot)) }

  goal = place_of(host, spot)
  if (goal - @at).length() <= stride {
    (@at, @thought, @pause, @shunned) = (goal, :settling, settling_ticks, none)
    return true
  }

  ticks = @ticks_to_meet(host, spot)
  way = (goal + host.velocity() * clock.to_seconds(ticks - 1) - @at).normalize_or_zero()
  @velocity = way * (stride / tick_seconds)
  @at += way * stride
  @animate(angle_of(way), 34)
  false
}

// If the host has got away, the remora aims as far ahead as it ever plans.
fn Remora.ticks_to_meet(self, host: Host, spot: Spot) -> Int {
  sprint.forecast(@sight_of(host, spot), sprint.full_energy) else sprint.longest_ticks
}

// Where a sprinter expects to meet its spot, as things stand between two ticks.
pub fn Remora.meeting_place(self, host: Host, spot: Spot) -> Vec2 {
  place_of(host, spot) + host.velocity() * clock.to_seconds(@ticks_to_meet(host, spot))
}

// Swims along at an easy pace, weaving a little.
pub fn Remora.wander(edit self, goal: Vec2, time: F32) {
  weave = sin(time * 1.3 + @fussiness * 40) * 0.7
  wanted = direction(angle_of(goal - @at) + weave) * wandering_speed
  @velocity = @velocity.mix(wanted, tick_seconds * 1.4)
  @at = places.pull_inside(@at + @velocity * tick_seconds, 1.1)
  @animate(angle_of(@velocity), 13)
}

pub fn Remora.would_board(self, host_id: Int, host: Host) -> Bool {
  @shunned != host_id and not host.is_fed_up()
}

// Comes off a host, or out of a failed sprint, at this velocity.
pub fn Remora.tumble(edit self, velocity: Vec2) {
  (@velocity, @thought, @pause) = (velocity, :dazed, dazed_ticks)
}

// The thought can outlast the daze, since it only changes when the remora next looks around.
pub fn Remora.is_dazed(self) -> Bool { @thought is :dazed and @pause > 0 }

// Swings round toward a heading, and beats its tail at `beat` radians a second.
fn Remora.animate(edit self, heading: F32, beat: F32) {
  @heading = turn_between(0, @heading + clamp(turn_between(@heading, heading) * 0.3, -0.35, 0.35))
  @wriggle = turn_between(0, @wriggle + beat * tick_seconds)
}
