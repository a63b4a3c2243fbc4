import ../helpers/winters { chip_bare, pass_hours }
import ../rules/house { House }
import ../rules/roof { Side }
import ../rules/slope
import ../rules/winter { Winter }

// The most that the water is drawn above the dashed line on one side, in meters.
fn over_the_line(section: Profile, side: Side) -> F32 {
  heights = List.filled_by(230, step => {
    x = plan.outward(side) * (F32(step) + 0.5) * 0.02
    section.pond_level_at(x) - overlap_y(x, section.at(x), section)
  })

  heights.max() else panic("there are 230")
}

// The drawn water includes a film that's on its way over the dam, and the drawn ice is smoothed.
test "water is only drawn over the dashed line where the roof leaks, and a deep pond always is" {
  set_time_limit(120s)
  var season = Winter(House {}), dry_ponds = 0, deep_ponds = 0
  home = each(
    House {},
    House { insulation: [3; house.bay_count] },
    House { insulation: [0; house.bay_count], thermostat: 26 },
  )

  season.refit(home)
  for _ in 0..14 * 24 {
    section = Profile(season)
    for half in season.roofs {
      if not half.is_leaking() {
        expect over_the_line(section, half.side) < 0.003
        if half.deepest_pond() > 50 * slope.millimeter { dry_ponds += 1 }
      } else if half.deepest_pond() > 125 * slope.millimeter {
        expect over_the_line(section, half.side) > 0
        deep_ponds += 1
      }
    }

    pass_hours(edit season, 1)
  }

  expect dry_ponds > 0 and (deep_ponds > 0 or season.home.insulation[0] == 3)
}

test "the dashed line is at each patch's own overlap, and only a leak covers it" {
  set_time_limit(120s)
  (from, to) = each((11, 11), (5, 7), (0, 11))
  var season = Winter(House {}), dry_ponds = 0
  chip_bare(edit season, :east, from, to)
  for _ in 0..7 * 24 {
    pass_hours(edit season, 1)
    section = Profile(season)
    for side in Side.all {
      for patch in 0..slope.patch_count {
        x = profile.patch_x(side, patch)
        overlap: F32 = if side is :east and from <= patch <= to { 0.025 } else { 0.075 }
        here = section.at(x)
        expect (overlap_y(x, here, section) - roof_y(x) - here.ice - overlap).abs() < 0.0001
      }
    }

    if not season.roof(:east).is_leaking() {
      expect over_the_line(section, :east) < 0.003
      if season.roof(:east).deepest_pond() > 15 * slope.millimeter { dry_ponds += 1 }
    }
  }

  expect dry_ponds > 0 or from > 0
}
