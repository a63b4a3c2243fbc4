import ./helpers/cuts { Cuts, after_cuts, over_the_overlap }
import ./helpers/winters { chip_bare, pass_hours }
import ./rules/house { House }
import ./rules/slope { millimeter }

test "the dam's label points at the ice that's left, once its lower half is chipped off" {
  var season = Winter(House {})
  chip_bare(edit season, :west, 0, 5)
  label = dam(season.roof(:west)) else panic("the upper half is still there")
  (_, patch) = profile.patch_at(label.at.x)
  expect season.roof(:west).account.places[patch].ice > 100 * millimeter
}

test "a pond in a cracked hole is labeled with its own overlap, clear of the dam's label" {
  var season = Winter(House {})
  expect not at_eave(season, :west).any(label => label.is_raised)
  chip_bare(edit season, :west, 5, 7)
  pass_hours(edit season, 30)
  [raised] =
    at_eave(season, :west).filter(label => label.is_raised) else panic("just one is raised")
  expect raised.text == "Pond 9.0 cm, overlap 2.5 cm" and raised.is_alarming
}

test "a close-up has to show the measured pond from shore to shore" {
  season = Winter(House {})
  for side in Side.all {
    half = season.roof(side)
    [low, high] = shores(half) else panic("there's a pond at each eave")
    wet = List
      .filled_by(patch_count, patch => patch)
      .filter(patch => profile.Profile(season).pond_level_at(profile.patch_x(side, patch)) > 0)
    expect wet.size >= 2
      and wet.all(
        patch => high.x.abs() - 0.01 < profile.patch_x(side, patch).abs() < low.x.abs() + 0.01
      )
    expect sights(season, side, Map()).count(sight => sight.at == low or sight.at == high) == 2
  }
}

test "the labels for a dam and a pond each point at the thing that they measure" (cuts: Cuts) {
  set_time_limit(240s)
  season = after_cuts(cuts)
  for half in season.roofs {
    for label in at_eave(season, half.side) {
      (side, patch) = profile.patch_at(label.at.x)
      ice = profile.layers_on(half, patch).ice
      height = label.at.y - plan.roof_y(label.at.x)
      expect side == half.side
      if label.subject is :dam { expect 0 < height < ice and ice >= half.dam_height() / 2 }
      if label.subject is :pond {
        expect height > ice and label.is_alarming == (over_the_overlap(half, patch) > 0)
        expect label.text.ends_with(
          if half.account.is_cracked[patch] { "2.5 cm" } else { "7.5 cm" }
        )
        for other in 0..patch_count {
          if half.account.pond_depth(other) < 500_000 { continue }
          expect over_the_overlap(half, other) <= over_the_overlap(half, patch)
        }
      }
    }
  }
}
