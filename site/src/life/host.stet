// A big animal. It roams and feeds, slows down under its riders, and scrapes them off when they
// have bothered it for long enough.
import math { pi }
import random { Rng }
import shading { Vec2, clamp, cos, direction, mix, saturate, smoothstep, vec2 }
import ./clock { ease, tick_seconds, ticks_per_second }
import ./lure { interchange_radius }
import ./places { Ledge }
import ./species { Body, Species }
import ./steering { angle_of, point_on_orbit, turn_between }

// A full load adds this much to a host's own drag.
const full_drag: F32 = 0.6

// A host doesn't mind this share of its spots being taken. It bears a full load for `patience`
// seconds, and a lighter one for longer.
const bearable_load: F32 = 0.5
const patience: F32 = 32

// How long a meal is remembered, in seconds.
pub const memory: F32 = 14

const feeding_radius: F32 = 5
const ticks_between_bites = 50
const ticks_between_rubs = 28

pub type Errand =
  | roaming(goal: Vec2, ticks_left: Int)
  | feeding(patch: Int, bites_left: Int)
  | lured(bait: Vec2)
  | seeking_ledge(Ledge)
  | scraping(Ledge, rubs_left: Int)

// What a host did in one tick that matters to its riders.
pub type Deed = dropped(scraps: Size) | rubbed

// `itch` grows to 1, and then the host heads for a ledge. `bounty` is the scraps a second that it
// has been seen to drop lately. `rest` counts down the ticks to its next bite or rub.
pub data Host {
  name: Text,
  body: Body,
  errand: Errand,
  speed: F32 = 1,
  itch: F32 = 0,
  bounty: F32 = 0,
  rest: Int = 0,
}

pub fn Host.new(name: Text, species: Species, edit rng: Rng) -> Host {
  body = Body { species, at: open_water(edit rng), heading: F32(rng.float()) * 2 * pi }
  errand = Errand.roaming(open_water(edit rng), rng.below(20 * ticks_per_second))
  Host { name, body, errand, itch: F32(rng.float()) * 0.7 }
}

fn open_water(edit rng: Rng) -> Vec2 {
  (x, y) = rng.float32_pair()
  places.pull_inside((vec2(x, y) * 2 - 1) * places.half_size, 0.72)
}

fn roam(edit rng: Rng) -> Errand {
  :roaming(open_water(edit rng), rng.between(10, 28) * ticks_per_second)
}

pub fn Host.capacity(self) -> Size { @body.species.spots().size }

pub fn Host.velocity(self) -> Vec2 { direction(@body.heading) * @speed }

pub fn Host.is_fed_up(self) -> Bool { @errand is :seeking_ledge(_) | :scraping(_, _) }

// The share of its spots that this many riders take.
pub fn Host.load(self, riders: Int) -> F32 { F32(riders) / F32(@capacity()) }

// Tells it where the nearest bait that it can smell is. An itch matters more to it than any bait.
pub fn Host.smell(edit self, bait: Vec2?, edit rng: Rng) {
  if @is_fed_up() { return }
  if bait is some(at) {
    @errand = :lured(at)
  } else if @errand is :lured(_) {
    @errand = roam(edit rng)
  }
}

// `is_chased` is whether a remora is sprinting for it, and `nudge` pushes it away from its
// neighbors.
pub fn Host.step(
  edit self,
  riders: Size,
  is_chased: Bool,
  nudge: Vec2,
  time: F32,
  edit rng: Rng,
) -> Deed? {
  claim if result is some(:rubbed) { old @errand is :scraping(_, _) }

  @rest = max(@rest - 1, 0)
  @bounty = ease(@bounty, 0, memory)
  @feel_riders(riders)
  if @errand is :seeking_ledge(_) and riders == 0 and not is_chased { @forget_itch(edit rng) }
  @swim(@course(time, nudge), riders)

  match @errand {
    :roaming(goal, ticks_left) => @keep_roaming(goal, ticks_left, edit rng)
    :feeding(patch, bites_left) => return @keep_feeding(patch, bites_left, time, edit rng)
    :lured(bait) => return @keep_circling(bait, edit rng)
    :seeking_ledge(ledge) => if (ledge.at - @body.at).length() < 2.2 {
      (@errand, @rest) = (:scraping(ledge, @capacity() + 2), 0)
    }
    :scraping(ledge, rubs_left) => return @keep_scraping(ledge, rubs_left, edit rng)
  }

  none
}

fn Host.feel_riders(edit self, riders: Size) {
  excess = (@load(riders) - bearable_load) / (1 - bearable_load)
  @itch = saturate(@itch + max(excess, -0.15) * tick_seconds / patience)
  if @itch == 1 and not @is_fed_up() { @errand = :seeking_ledge(places.nearest_ledge(@body.at)) }
}

fn Host.forget_itch(edit self, edit rng: Rng) { (@errand, @itch) = (roam(edit rng), 0) }

fn Host.keep_roaming(edit self, goal: Vec2, ticks_left: Int, edit rng: Rng) {
  @errand = if ticks_left <= 0 {
    :feeding(rng.below(places.patch_count), rng.between(8, 15))
  } else if (goal - @body.at).length() < 4 {
    :roaming(open_water(edit rng), ticks_left - 1)
  } else {
    :roaming(goal, ticks_left - 1)
  }
}

fn Host.keep_feeding(edit self, patch: Int, bites_left: Int, time: F32, edit rng: Rng) -> Deed? {
  if @rest > 0 or not @is_at_food(time) { return none }
  @errand = if bites_left > 1 { :feeding(patch, bites_left - 1) } else { roam(edit rng) }
  @bite(edit rng)
}

pub fn Host.is_at_food(self, time: F32) -> Bool {
  :feeding(patch, _) = @errand else return false
  (places.patch_at(@body.species.food, patch, time) - @body.at).length() < feeding_radius
}

// It eats in fits and starts, so the best ride at a lure keeps changing.
fn Host.keep_circling(edit self, bait: Vec2, edit rng: Rng) -> Deed? {
  if @rest > 0 or (bait - @body.at).length() > bait_range(@body.species) { return none }
  deed = @bite(edit rng)
  @rest = if rng.chance(0.16) {
    rng.between(5, 14) * ticks_per_second
  } else {
    ticks_between_bites / 2
  }

  deed
}

// Each species has a lane of its own round a lure, and neighboring lanes run opposite ways.
data Lane { radius: F32, sense: F32 }

table lane(species: Species) -> Lane {
  :turtle      => Lane { radius: 2.6, sense: 1 }
  :shark       => Lane { radius: 4.4, sense: -1 }
  :ray         => Lane { radius: 6, sense: 1 }
  :whale_shark => Lane { radius: 7.6, sense: -1 }
}

// How near a lure a host has to be to feed. The whale shark swings well wide of its lane.
fn bait_range(species: Species) -> F32 {
  if species is :whale_shark { interchange_radius } else { lane(species).radius + 2 }
}

fn Host.bite(edit self, edit rng: Rng) -> Deed {
  scraps = @body.species.mouthful * rng.between(50, 150) / 100
  @bounty += F32(scraps) / memory
  @rest = ticks_between_bites
  :dropped(scraps)
}

fn Host.keep_scraping(edit self, ledge: Ledge, rubs_left: Int, edit rng: Rng) -> Deed? {
  // It presses against the rock, or its own momentum would carry it off.
  @body.at = @body.at.mix(ledge.nearest_point(@body.at), tick_seconds * 0.9)
  if @rest > 0 { return none }
  @rest = ticks_between_rubs
  if rubs_left > 1 { @errand = :scraping(ledge, rubs_left - 1) } else { @forget_itch(edit rng) }

  :rubbed
}

// The way that it wants to go, as a vector whose length is the share of its speed to use.
fn Host.course(self, time: F32, nudge: Vec2) -> Vec2 {
  match @errand {
    :roaming(goal, _) => @toward(goal, nudge)
    :feeding(patch, _) => {
      food = places.patch_at(@body.species.food, patch, time)
      is_grazing = @body.species.food is :seagrass and @is_at_food(time)
      @toward(@orbit(food, @body.species.radius), nudge) * (if is_grazing { 0.5 } else { 1 })
    }
    :lured(bait) => {
      Lane { radius, sense } = lane(@body.species)

      // It hangs back from a neighbor that's ahead, which spreads them out round the lane.
      pace = 1.2 + clamp(nudge.dot(direction(@body.heading)) * 0.7, -0.7, 0.3)
      @toward(point_on_orbit(@body.at, bait, radius, sense), nudge * 0.3) * pace
    }

    // Nothing turns it aside from a ledge, and it slows to turn, so it can't circle one for ever.
    :seeking_ledge(ledge) => {
      way = (ledge.at - @body.at).normalize_or_zero()
      way * mix(0.3, 1.15, smoothstep(0.3, 1, way.dot(direction(@body.heading))))
    }
    :scraping(ledge, _) => {
      along = direction(ledge.angle)
      onward = if along.dot(direction(@body.heading)) < 0 { -along } else { along }
      (ledge.at + onward * 4 - @body.at).normalize_or_zero() * (0.65 / @body.species.speed)
    }
  }
}

// It looks ahead for the reef, since a big animal needs a long time to turn.
fn Host.toward(self, goal: Vec2, nudge: Vec2) -> Vec2 {
  ahead = @body.at + @velocity() / @body.species.agility
  off_the_reef = -ahead.normalize_or_zero() * smoothstep(0.72, 0.98, places.outwardness(ahead))
  ((goal - @body.at).normalize_or_zero() + nudge + off_the_reef * 3).normalize_or_zero()
}

// It circles whichever way it's already passing the center.
fn Host.orbit(self, center: Vec2, radius: F32) -> Vec2 {
  sense: F32 = if (@body.at - center).cross(direction(@body.heading)) < 0 { -1 } else { 1 }
  point_on_orbit(@body.at, center, radius, sense)
}

fn Host.swim(edit self, course: Vec2, riders: Size) {
  species = @body.species
  turn = clamp(turn_between(@body.heading, angle_of(course)) * 1.4, -1, 1) * species.agility
  @body.turn = ease(@body.turn, turn, 0.45)
  @body.heading = turn_between(0, @body.heading + @body.turn * tick_seconds)

  effort = course.length()
  @speed = ease(@speed, species.speed * effort / (1 + full_drag * @load(riders)), 1)
  @body.at = places.pull_inside(@body.at + @velocity() * tick_seconds, 0.95)

  // It banks into a turn, and wriggles hard against a ledge.
  is_scraping = @errand is :scraping(_, _)
  beat = if is_scraping { 2.4 } else { 0.35 + effort * 0.65 }
  @body.stroke =
    turn_between(0, @body.stroke + beat * species.speed / species.radius * 2.9 * tick_seconds)
  lean = if is_scraping { 0.65 + cos(@body.stroke) * 0.4 } else { @body.turn * 0.4 }
  @body.roll = ease(@body.roll, lean, 0.2)
}
