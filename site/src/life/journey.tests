import shading { vec2 }
import ../rules/manifest { Spot }

// The remora goes a meter in each 100 ticks, and has each hold for 95 of them.
fn journey_of(holds: [Hold]) -> Journey {
  var journey = Journey()
  for tick in 0..holds.size * 95 {
    journey.record(vec2(F32(tick) / 100, 0), holds[tick / 95], tick)
  }

  journey
}

const first = Spot { host: 3, place: 0 }
const second = Spot { host: 8, place: 1 }

test "a journey tells of rides, scrapes and misses, and counts only the way that it was carried" {
  journey = journey_of([
    :adrift,
    :chasing(first),
    :riding(first),
    :chasing(second),
    :riding(second),
    :adrift,
    :chasing(first),
    :adrift,
  ])
  expect journey.legs == [
    Leg { happening: :boarded(3), tick: 190 },
    Leg { happening: :boarded(8), tick: 380 },
    Leg { happening: :scraped_off(8), tick: 475 },
    Leg { happening: :missed(3), tick: 665 },
  ]
  expect journey.rides == 2 and journey.meters_carried.is_near(1.9, 0.001)
}

test "a long journey forgets its early trail and legs, but not its totals" {
  journey = journey_of(List.filled_by(200, k => if k % 2 == 0 {
    Hold.chasing(first)
  } else {
    Hold.riding(first)
  }))

  expect journey.rides == 100 and journey.legs.size == most_legs
  expect journey.legs.last()?.tick == 199 * 95
  expect journey.trail[0].tick == 18_990 - trail_ticks
}
