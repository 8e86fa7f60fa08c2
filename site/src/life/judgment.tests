import random
import ./places
import ./species { Species }

fn ray() -> Host {
  var rng = random.new(1)
  Host("Kite", :ray, edit rng)
}

test "a ride is better with more to eat, and worse with more company" {
  expect rate(ray(), 200, 3, 0.5) > rate(ray(), 100, 3, 0.5) + worth_leaping
  expect rate(ray(), 200, 2, 0.5) > rate(ray(), 200, 5, 0.5) + worth_leaping
}

test "a fussy remora minds a crowd more, but not being alone" {
  expect rate(ray(), 200, 5, 1) < rate(ray(), 200, 5, 0)
  expect rate(ray(), 200, 1, 1) == rate(ray(), 200, 1, 0)
}

test "a host that's off to a ledge is worth leaving" {
  fed_up = Host { ..ray(), errand: :seeking_ledge(places.ledges[0]) }
  expect rate(fed_up, 200, 3, 0.5) < rate(ray(), 200, 3, 0.5) - worth_leaping
}

test "a remora counts itself among the mouths of a host that it might join" {
  host = Host { ..ray(), bounty: 600 }
  expect rate_prospect(host, 2, 0.5) == rate(host, 200, 3, 0.5)
}

test "a crowd runs from none for a lone rider to all for a full host, whatever its size" {
  var rng = random.new(1)
  host = Host("Ada", each(Species.all), edit rng)
  expect crowding(host, 1) == 0 and crowding(host, host.capacity()) == 1
}
