import ./helpers/winters { chip_bare }
import ./rules/house { House }

fn watch(edit owner: Homeowner, season: Winter, tenths: Int) {
  for _ in 0..tenths { owner.step(season, 0.1) }
}

test "she goes up the ladder to rake, and comes back to the leak" {
  season = Winter(House {})
  var owner = Homeowner()
  owner.attend(:snow, 3)
  watch(edit owner, season, 5)
  expect owner.chore == :raking(3) and owner.at.x > plan.eave_x and owner.presence == 1
  watch(edit owner, season, 30)
  expect owner.chore is :wondering(_) and owner.at.x < -2 and owner.at.y < 1
}

test "with no leak to watch, she walks to the sofa" {
  season = Winter(House { insulation: [3; house.bay_count] })
  var owner = Homeowner()
  watch(edit owner, season, 2)
  expect owner.heading() == 1 and owner.presence == 1
  watch(edit owner, season, 10)
  expect owner.chore == :resting and owner.heading() == 0
}

test "she watches a shallow leak through a crack, though the other side's pond is deeper" {
  var season = Winter(House {}), owner = Homeowner()
  for _ in 0..2 {
    for patch in 0..=10 { _ = season.chip(:west, patch) }
  }

  // The water that's left stands in a hole that she has chipped right down to the shingles.
  chip_bare(edit season, :west, 10, 10)
  while not season.roof(:west).is_leaking() { season.step() }
  (west, east) = (season.roof(:west), season.roof(:east))
  expect west.deepest_pond() < east.deepest_pond() and not east.is_leaking()
  watch(edit owner, season, 30)
  expect owner.chore is :wondering(x) and x < 0
}
