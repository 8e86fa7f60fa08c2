import shading { vec2 }
import ./cast { domino, sickle }
import ./lagoon { Lagoon, bring_past, lone_rider }
import ./places

fn places_of(lagoon: Lagoon) -> List<Vec2> { lagoon.lures.map(lure => lure.at) }

test "a lure lasts a minute" {
  var lagoon = Lagoon(1)
  lagoon.drop_lure(Vec2.zero())
  lagoon.run(3599)
  expect lagoon.lures.size == 1
  lagoon.step()
  expect lagoon.lures.is_empty()
}

test "towing or lifting one lure leaves the others alone" {
  var lagoon = Lagoon(1)
  for k in 0..3 { lagoon.drop_lure(vec2(F32(k), 0)) }
  middle = lagoon.lures[1].id
  lagoon.tow_lure(middle, vec2(5, 5))
  expect places_of(lagoon) == [vec2(0, 0), vec2(5, 5), vec2(2, 0)]
  lagoon.lift_lure(middle)
  expect places_of(lagoon) == [vec2(0, 0), vec2(2, 0)]

  // A finger may still be on a lure that has gone, and a new one mustn't answer to it.
  lagoon.drop_lure(vec2(3, 0))
  lagoon.tow_lure(middle, vec2(5, 5))
  lagoon.lift_lure(middle)
  expect places_of(lagoon) == [vec2(0, 0), vec2(2, 0), vec2(3, 0)]
}

test "a lure stays inside the reef, wherever it's dropped or towed" (x: i8, y: i8) {
  var lagoon = Lagoon(1)
  lagoon.drop_lure(vec2(F32(x), F32(y)))
  lagoon.drop_lure(Vec2.zero())
  lagoon.tow_lure(lagoon.lures[1].id, vec2(F32(y), F32(x)))
  expect lagoon.lures.all(lure => places.outwardness(lure.at) < 0.9)
}

test "a host goes to the nearest lure, once its scent has come" {
  var lagoon = lone_rider(0)
  bring_past(edit lagoon, sickle, 0, 0)
  (near, far) = (vec2(8, 0), vec2(0, 11))
  for at in each([near, far], [far, near]) { lagoon.drop_lure(at) }
  lagoon.run(20)
  expect lagoon.hosts[sickle].errand is not :lured(_)
  lagoon.run(160)
  expect lagoon.hosts[sickle].errand == :lured(near)
}

test "Domino spends the second half of a lure inside its ring, and feeds there" {
  set_time_limit(2m)
  var lured = 0, inside = 0, bites = 0
  for delay in [0, 30, 60, 90] {
    var lagoon = Lagoon.opening()
    lagoon.run(delay * 60)
    lagoon.drop_lure(Vec2.zero())
    lagoon.run(30 * 60 - 1)
    for _ in 0..30 * 60 {
      lagoon.step()
      shark = lagoon.hosts[domino]
      if shark.errand is not :lured(_) { continue }
      lured += 1
      if lagoon.lures[0].is_near(shark.body.at) { inside += 1 }
      bites += lagoon.events.count(
        event => event.tick == lagoon.tick and event.kind is :bite(host, _) and host == domino
      )
    }
  }

  expect lured > 3600
  expect inside * 5 >= lured * 4
  expect bites * 3600 >= lured * 20
}
