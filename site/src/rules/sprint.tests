fn ahead(x: Millimeters, drift_x: Millimeters) -> Sighting {
  Sighting { x, y: 0, drift_x, drift_y: 0 }
}

test "a still spot is as many ticks away as it takes to swim there" {
  expect forecast(Sighting { x: 2400, y: -3200, drift_x: 0, drift_y: 0 }, full_energy) == 50
}

test "an oncoming host is easier to catch than one that's leaving" {
  expect forecast(ahead(2400, -40), full_energy) == 20
  expect forecast(ahead(2400, 40), full_energy) == 60
}

test "a host that crosses is met where it will be" {
  expect forecast(Sighting { x: 3200, y: 0, drift_x: 0, drift_y: 48 }, full_energy) == 50
}

test "one unit of energy makes the difference, with three ticks to spare" {
  expect forecast(ahead(2400, 0), 2640) == 30
  expect forecast(ahead(2400, 0), 2639) is none
}

test "six meters is the longest sprint" {
  expect forecast(ahead(6000, 0), full_energy) == 75
  expect forecast(ahead(6001, 0), full_energy) is none
}

test "a host that leaves as fast as a remora sprints is never caught" {
  expect forecast(ahead(1, speed), full_energy) is none
}

test "a spent remora can't even reach a spot that it's touching" {
  expect forecast(ahead(0, 0), 0) is none
}
