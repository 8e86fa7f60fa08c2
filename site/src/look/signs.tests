import ../life/cast { olive }
import ../life/lagoon { meeting_olive, olives_spot }

fn find(lagoon: Lagoon, form: Form) -> List<Sign> {
  of_remora(lagoon, 0).filter(sign => sign.form == form)
}

test "the ring is as wide as the card says, and a spot glows by the forecast, inside it or not" {
  (coming, going) = (meeting_olive(5, true), meeting_olive(3, false))
  expect find(coming, :range) == [circle(:range, coming.remoras[0].at, 4)]
  expect find(coming, :spot).map(sign => sign.at)
    == [remora.place_of(coming.hosts[olive], olives_spot)]
  expect of_remora(going, 0).map(sign => sign.form) == [:range]
}

test "a trip marks its destination, and a sprint puts out the glow and marks where it will end" {
  var lagoon = meeting_olive(5, true)
  lagoon.send(0, olive)
  expect of_remora(lagoon, 0).map(sign => sign.form) == [:range, :bearing, :destination, :spot]
  lagoon.step()
  expect of_remora(lagoon, 0).map(sign => sign.form) == [:range, :bearing, :destination, :meeting]
  expect find(lagoon, :destination)[0].at == lagoon.hosts[olive].body.at
  expect (find(lagoon, :meeting)[0].at - lagoon.remoras[0].at).length().is_near(3.8, 0.05)
  lagoon.run(60)
  expect find(lagoon, :destination).is_empty() and find(lagoon, :meeting).is_empty()
}
