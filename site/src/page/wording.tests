import ../life/cast { fig, honu, kite, olive }
import ../life/lagoon {
  crowd, mark_time, meeting_olive, olives_spot, scraped_off_olive, send_to_a_ledge, set_sprinting,
  fig_riding, gains_from, scrape_off_everyone,
}

// What the card says once remora 0 has been sent to Olive.
fn outlook_if_sent(take lagoon: Lagoon) -> Text {
  lagoon.send(0, olive)
  outlook(lagoon, lagoon.trip else panic("it was sent"))
}

test "the card tells a catch from one that needs more energy, and from one that's out of reach" {
  (meters, is_coming, words) = each(
    (5.0, true, "Ready"),
    (3.0, false, "Too tired"),
    (5.0, false, "Out of reach"),
    (6.5, true, "Out of reach"),
  )
  lagoon = meeting_olive(F32(meters), is_coming)
  expect sprint_range(lagoon.manifest.passengers[0].energy) == "4.0 m sprint"
  expect outlook_if_sent(lagoon) == words
}

test "a host is full if its last spot is taken or being sprinted for, but a ledge comes first" {
  var lagoon = meeting_olive(each(3, 9), each(false, true))
  if each(false, true) {
    set_sprinting(edit lagoon, 35, olives_spot)
  } else {
    crowd(edit lagoon, olive, 1)
  }

  expect outlook_if_sent(lagoon) == "Olive is full"
  send_to_a_ledge(edit lagoon, olive)
  expect outlook_if_sent(lagoon) == "Olive is off to a ledge"
}

test "sent back to the host that scraped it off, a remora is dazed, and then shuns it" {
  var lagoon = scraped_off_olive(), said = List<Text>()
  lagoon.send(0, olive)
  for _ in 0..400 {
    words = outlook_if_sent(lagoon)
    if said.last() != words { said.push(words) }
    mark_time(edit lagoon, 1)
  }

  expect said == ["Dazed", "Shuns Olive", "Sprinting", "Olive is off to a ledge"]
  expect lagoon.host_of(0) == honu and thought(lagoon, 0) == "I'll sit tight until I get my chance."
}

test "the journey gives a trip's time in whole seconds, rounded down" {
  lagoon = Lagoon(1)
  expect leg(lagoon, :reached(olive, 1139)) == "Reached Olive in 18 s"
  expect leg(lagoon, :reached(olive, 3624)) == "Reached Olive in 60 s"
  expect leg(lagoon, :boarded(olive)) == "Boarded Olive the green turtle"
}

fn gauges_of_fig(lagoon: Lagoon) -> (Text, Text) {
  (sprint_range(lagoon.manifest.passengers[fig].energy), meals(lagoon, fig))
}

test "Meals reads eats first for a sent remora that's short of six meters, and for no other" {
  (energy, before, after) = each(
    (2300, ("2.0 m sprint", "eats first"), ("3.0 m sprint", "eats first")),
    (6239, ("5.9 m sprint", "eats first"), ("6.0 m sprint", "some")),
    (6240, ("6.0 m sprint", "few"), ("6.0 m sprint", "few")),
  )
  var lagoon = fig_riding(kite, 3, energy: energy)
  expect meals(lagoon, fig) == "few"
  lagoon.send(fig, olive)
  expect gauges_of_fig(lagoon) == before and meals(lagoon, 0) == "few"
  _ = gains_from(edit lagoon, kite, 1900)
  expect gauges_of_fig(lagoon) == after
}

test "it doesn't in open water, or in a sprint" {
  var lagoon = fig_riding(kite, 3)
  lagoon.send(fig, olive)
  scrape_off_everyone(edit lagoon, kite)
  expect meals(lagoon, fig) == "few"
  set_sprinting(edit lagoon, fig, olives_spot)
  expect meals(lagoon, fig) == "few"
}
