// Where one remora has been. Every remora keeps one, so that a thread has a past when it's picked.
import shading { Vec2 }
import ../rules/manifest { Hold }
import ./clock

// The trail covers this long, with a mark every few ticks and at each change of stage.
pub const trail_ticks = 120 * clock.ticks_per_second
const ticks_between_marks = 10

pub const most_legs = 5

pub type Stage = riding(host: Int) | sprinting | swimming

// `stage` is what the remora did from this mark to the next.
pub data Mark { at: Vec2, tick: Int, stage: Stage }

// A trip ends in `reached`, with the ticks that it took, or in `gave_up`.
pub type Happening =
  | boarded(host: Int)
  | scraped_off(host: Int)
  | missed(host: Int)
  | reached(host: Int, ticks: Int)
  | gave_up(host: Int)

// Two legs can have the same tick, since a trip is given up as its last sprint ends.
pub data Leg { happening: Happening, tick: Int }

// `legs` has the latest few, oldest first, while `rides` and `meters_carried` count them all.
pub type Journey {
  pub readonly trail: List<Mark> = [],
  pub readonly legs: List<Leg> = [],
  pub readonly rides: Int = 0,
  pub readonly meters_carried: F64 = 0,
  hold: Hold = :adrift,
}

pub fn Journey.new() -> Journey { Journey {} }

pub fn Journey.record(edit self, at: Vec2, hold: Hold, tick: Int) {
  if hold == @hold and tick % ticks_between_marks != 0 { return }
  if what_happened(@hold, hold) is some(happening) { @add_leg(Leg { happening, tick }) }
  @hold = hold

  if @trail.last() is some(last) and last.stage is :riding(_) {
    @meters_carried += F64((at - last.at).length())
  }

  @trail.push(Mark { at, tick, stage: stage_of(hold) })
  @trail.remove_range(0, @trail.partition_point(mark => tick - mark.tick > trail_ticks))
}

// Retells the boarding that has just been recorded as the end of a trip.
pub fn Journey.reach(edit self, host: Int, ticks: Int) {
  @legs[@legs.size - 1].happening = :reached(host, ticks)
}

pub fn Journey.give_up(edit self, host: Int, tick: Int) {
  @add_leg(Leg { happening: :gave_up(host), tick })
}

fn Journey.add_leg(edit self, leg: Leg) {
  if leg.happening is :boarded(_) { @rides += 1 }
  if @legs.size == most_legs { _ = @legs.remove(0) }
  @legs.push(leg)
}

fn stage_of(hold: Hold) -> Stage {
  match hold {
    :riding(spot) => :riding(spot.host)
    :chasing(_) => :sprinting
    :adrift => :swimming
  }
}

fn what_happened(before: Hold, after: Hold) -> Happening? {
  match (before, after) {
    (:chasing(_), :riding(spot)) => :boarded(spot.host)
    (:chasing(spot), :adrift) => :missed(spot.host)
    (:riding(spot), :adrift) => :scraped_off(spot.host)
    else => none
  }
}
