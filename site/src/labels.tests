import ./rules/house { House }

test "the dam's label points at the ice that's left, once its lower half is chipped off" {
  var season = Winter(House {})
  for patch in 0..6 {
    while season.chip(:west, patch) > 0 {}
  }

  label = dam(season.roof(:west)) else panic("the upper half is still there")
  (_, patch) = profile.patch_at(label.at.x)
  expect season.roof(:west).account.places[patch].ice > 100 * millimeter
}
