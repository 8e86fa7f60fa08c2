test "a point on a bent and leaning body is found again from its place" {
  body = Body {
    species: each(Species.all),
    at: vec2(3, -2),
    heading: 2,
    stroke: 1,
    turn: 0.3,
    roll: 0.5,
  }

  for spot in body.species.spots() {
    expect (body.point_under(body.place_of(spot)) - spot).length() < 0.001
  }
}

test "no two spots on a host are so close that their riders would overlap" {
  spots = each(Species.all).spots()
  for i, spot in spots {
    for other in spots[..i] {
      gap = (spot - other).abs()
      expect gap.x >= 0.85 or gap.y >= 0.4
    }
  }
}
