import ../rules/house { House }
import ../rules/roof { Side }
import ../rules/winter { Winter }

// The most that the water is drawn above the dashed line on one side, in meters.
fn over_the_line(section: Profile, side: Side) -> F32 {
  heights = List.filled_by(230, step => {
    x = plan.outward(side) * (F32(step) + 0.5) * 0.02
    section.pond_level_at(x) - overlap_y(x, section.at(x))
  })

  heights.max() else panic("there are 230")
}

// The drawn water includes a film that's on its way over the dam, and the drawn ice is smoothed.
test "water is only drawn over the dashed line where the roof leaks, and a deep pond always is" {
  set_time_limit(120s)
  var season = Winter(House {}), dry_ponds = 0, deep_ponds = 0
  season.home = each(
    House {},
    House { insulation: [3; house.bay_count] },
    House { insulation: [0; house.bay_count], thermostat: 26 },
  )

  for _ in 0..14 * 24 {
    section = Profile(season)
    for half in season.roofs {
      if not half.is_leaking() {
        expect over_the_line(section, half.side) < 0.003
        if half.deepest_pond() > 50 * slope.millimeter { dry_ponds += 1 }
      } else if half.deepest_pond() > 125 * slope.millimeter {
        expect over_the_line(section, half.side) > 0
        deep_ponds += 1
      }
    }

    winter.run_for(edit season, 1)
  }

  expect dry_ponds > 0 and (deep_ponds > 0 or season.home.insulation[0] == 3)
}
