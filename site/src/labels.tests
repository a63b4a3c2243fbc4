import ./rules/house { House }
import ./helpers/winters { chip_bare, pass_hours }

test "the dam's label points at the ice that's left, once its lower half is chipped off" {
  var season = Winter(House {})
  chip_bare(edit season, :west, 0, 5)
  label = dam(season.roof(:west)) else panic("the upper half is still there")
  (_, patch) = profile.patch_at(label.at.x)
  expect season.roof(:west).account.places[patch].ice > 100 * millimeter
}

test "a pond in a cracked hole is labeled with its own overlap, clear of the dam's label" {
  var season = Winter(House {})
  expect not at_eave(season, :west).any(label => label.is_raised)
  chip_bare(edit season, :west, 5, 7)
  pass_hours(edit season, 30)
  [raised] =
    at_eave(season, :west).filter(label => label.is_raised) else panic("just one is raised")
  expect raised.text == "Pond 9.0 cm, overlap 2.5 cm" and raised.is_alarming
}

test "a close-up has to show the measured pond from shore to shore" {
  season = Winter(House {})
  for side in Side.all {
    half = season.roof(side)
    [low, high] = shores(half) else panic("there's a pond at each eave")
    wet = List
      .filled_by(patch_count, patch => patch)
      .filter(patch => profile.Profile(season).pond_level_at(profile.patch_x(side, patch)) > 0)
    expect wet.size >= 2
      and wet.all(
        patch => high.x.abs() - 0.01 < profile.patch_x(side, patch).abs() < low.x.abs() + 0.01
      )
    expect sights(season, side, Map()).count(sight => sight.at == low or sight.at == high) == 2
  }
}
