import random
import shading { vec2 }
import ./species { Species }

test "a forecast comes true if the host holds its course" (x: i8, y: i8, heading: u8, speed: u8) {
  var rng = random.new(1)
  var host = Host("Ada", each(Species.all), edit rng)
  (host.body.at, host.body.heading) = (vec2(F32(x), F32(y)) / 25, F32(heading) / 40)
  host.speed = F32(speed) / 85

  var chaser = Remora { name: "Pip", at: Vec2.zero(), heading: 0, fussiness: 0 }
  spot = Spot { host: 0, place: 0 }
  predicted = sprint.forecast(chaser.sight_of(host, spot), sprint.full_energy) else return
  var ticks = 0, has_landed = false
  while not has_landed and ticks < 200 {
    host.body.at += host.velocity() * tick_seconds
    has_landed = chaser.chase(host, spot)
    ticks += 1
  }

  // A remora sees only to the nearest millimeter, which can put it out by a tick or two.
  expect (ticks - predicted).abs() <= 2
}

test "a sprinter lands from 79 mm away, but from 81 mm it swims 80 and isn't there yet" {
  var rng = random.new(1)
  (host, spot) = (Host("Ada", each(Species.all), edit rng), Spot { host: 0, place: 1 })
  (goal, side) = (place_of(host, spot), direction(F32(each(0..6))))

  var near = Remora { name: "Pip", at: goal + side * 0.079, heading: 0, fussiness: 0 }
  expect near.chase(host, spot) and near.at == goal

  start = goal + side * 0.081
  var far = Remora { name: "Tack", at: start, heading: 0, fussiness: 0 }
  expect not far.chase(host, spot)
  expect (far.at - start).length().is_near(0.08, 0.00002)
}
