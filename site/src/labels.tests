import ./rules/house { House }

test "the dam's label points at the ice that's left, once its lower half is chipped off" {
  var season = Winter(House {})
  for patch in 0..6 {
    while season.chip(:west, patch) > 0 {}
  }

  label = dam(season.roof(:west)) else panic("the upper half is still there")
  (_, patch) = profile.patch_at(label.at.x)
  expect season.roof(:west).account.places[patch].ice > 100 * millimeter
}

test "a pond in a cracked hole is labeled with its own overlap, clear of the dam's label" {
  var season = Winter(House {})
  expect not at_eave(season, :west).any(label => label.is_raised)
  for patch in 5..=7 {
    while season.chip(:west, patch) > 0 {}
  }

  winter.run_for(edit season, 30)
  [raised] =
    at_eave(season, :west).filter(label => label.is_raised) else panic("just one is raised")
  expect raised.text == "Pond 9.0 cm, overlap 2.5 cm" and raised.is_alarming
}
