// How the page puts the lagoon into words.
import ../life/clock
import ../life/host { Host }
import ../life/journey { Happening, Journey }
import ../life/judgment
import ../life/lagoon { Lagoon }
import ../life/lookout
import ../life/trip { Trip }
import ../rules/sprint { Energy }

pub fn full_name(host: Host) -> Text { "{host.name} the {host.body.species.label}" }

pub fn errand(host: Host) -> Text {
  match host.errand {
    :roaming(_, _) => "is roaming"
    :feeding(_, _) => "is after {host.body.species.food.name}"
    :lured(_) => "smells bait"
    :seeking_ledge(_) => "needs a scratch"
    :scraping(_, _) => "is scraping"
  }
}

pub fn tally(lagoon: Lagoon) -> Text {
  swimming = lagoon.remoras_on(none).size
  changes = lagoon.changes.with_noun("change", "changes")
  "{lagoon.remoras.size - swimming} riding · {swimming} swimming · {changes}"
}

pub fn whereabouts(lagoon: Lagoon, id: Size) -> Text {
  match lagoon.manifest.passengers[id].hold {
    :riding(spot) => "Riding {full_name(lagoon.hosts[spot.host])}"
    :chasing(spot) => "Sprinting for {full_name(lagoon.hosts[spot.host])}"
    :adrift => "In open water"
  }
}

pub fn thought(lagoon: Lagoon, id: Size) -> Text {
  if lagoon.manifest.passengers[id].hold is :chasing(_) { return "I can make it!" }
  if lagoon.host_of(id) is some(host) and lagoon.hosts[host].is_fed_up() {
    return "Not the ledge! Anyone passing?"
  }

  if lagoon.is_sitting_tight(id) { return "I'll sit tight until I get my chance." }

  match lagoon.remoras[id].thought {
    :settling => "Let's see what the food is like here."
    :dazed => "Ow. Give me a moment."
    :searching => "I need a lift."
    :cannot_catch(host) => "I like the look of {lagoon.hosts[host].name}, but I'd never catch up."
    :staying => verdict(lookout.rating(lagoon, id) else 0)
  }
}

fn verdict(rating: F32) -> Str {
  if rating > 0.35 {
    "This is the life."
  } else if rating > 0 {
    "It'll do, until something better comes by."
  } else {
    "A poor ride, and nothing better in sight."
  }
}

pub fn outlook(lagoon: Lagoon, trip: Trip) -> Text {
  name = lagoon.hosts[trip.host].name
  match lookout.outlook(lagoon, trip) {
    :sprinting => "Sprinting"
    :dazed => "Dazed"
    :shunning => "Shuns {name}"
    :off_to_a_ledge => "{name} is off to a ledge"
    :full => "{name} is full"
    :ready => "Ready"
    :too_tired => "Too tired"
    :out_of_reach => "Out of reach"
  }
}

// It's rounded up, so that it only says 0 once the time has run out.
pub fn time_left(ticks: Int) -> Text { "{ticks.ceil_div(clock.ticks_per_second)} s left" }

pub fn sprint_range(energy: Energy) -> Text {
  decimeters = sprint.range_in_decimeters(energy)
  "{decimeters / 10}.{decimeters % 10} m sprint"
}

pub fn meals(lagoon: Lagoon, id: Size) -> Str {
  if lagoon.first_to_eat() == id { return "eats first" }
  fullness = judgment.fullness(lagoon.remoras[id].meals)
  if fullness > 0.6 { "plenty" } else if fullness > 0.25 { "some" } else { "few" }
}

pub fn spots_taken(lagoon: Lagoon, host: Int) -> Text {
  "{lagoon.manifest.rider_count(host)} of {lagoon.hosts[host].capacity()} spots"
}

pub fn leg(lagoon: Lagoon, happening: Happening) -> Text {
  match happening {
    :boarded(host) => "Boarded {full_name(lagoon.hosts[host])}"
    :scraped_off(host) => "Scraped off by {lagoon.hosts[host].name}"
    :missed(host) => "Just missed {lagoon.hosts[host].name}"
    :reached(host, ticks) =>
      "Reached {lagoon.hosts[host].name} in {ticks / clock.ticks_per_second} s"
    :gave_up(host) => "Gave up on {lagoon.hosts[host].name}"
  }
}

pub fn time_ago(ticks: Int) -> Text {
  seconds = ticks / clock.ticks_per_second
  if seconds < 60 { "{seconds} s ago" } else { "{seconds / 60} min ago" }
}

pub fn totals(journey: Journey) -> Text {
  "{journey.rides.with_noun("ride", "rides")}, carried {journey.meters_carried.to_fixed(0)} m"
}

expect [0, 2239, 2240, 10_000].map(energy => sprint_range(energy))
  == ["0.0 m sprint", "1.9 m sprint", "2.0 m sprint", "6.0 m sprint"]

expect [59, 3599, 3600].map(time_ago) == ["0 s ago", "59 s ago", "1 min ago"]

expect [3600, 3541, 3540, 1, 0].map(time_left)
  == ["60 s left", "60 s left", "59 s left", "1 s left", "0 s left"]
