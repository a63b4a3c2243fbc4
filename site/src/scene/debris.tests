import ../rules/house { House }

test "a broken icicle falls whole, shatters when it lands, and is soon gone" {
  season = Winter(House {})
  var debris = Debris()
  debris.add_fall(:east, :broken(0, 1))
  for _ in 0..30 { debris.step(season, 0.01) }
  [falling] = debris.spikes() else panic("it's still in the air")
  expect falling.length == 1 and falling.root.x > 4 and 2.3 < falling.root.y < 2.5

  for _ in 0..60 { debris.step(season, 0.01) }
  expect debris.spikes().is_empty() and debris.shapes().size == 16

  for _ in 0..200 { debris.step(season, 0.01) }
  expect debris.shapes().is_empty()
}

test "raked snow slides off the eave and never falls through the house, even on a slow machine" {
  seconds: F32 = each(0.016, 0.25)
  season = Winter(House {})
  var debris = Debris()
  debris.add_clods(vec2(1, 5.2), 0.4)
  while not debris.pieces.is_empty() {
    debris.step(season, seconds)
    expect debris.pieces.all(piece => piece.at.x.abs() > plan.eave_x or piece.at.y > plan.eave_y)
  }
}
