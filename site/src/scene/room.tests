import ../rules/house { House }
import ../rules/winter
import ../targets

test "a dam that forms halfway up the roof stains the ceiling there, and not by the wall" {
  home = House {
    insulation: [3, 3, 3, 0, 0, 0, 0, 0, 0, 3, 3, 3],
    is_open: [true, true, true],
    thermostat: 26,
  }

  var season = Winter(home)
  for _ in 0..30_000 { season.step() }
  expect -1.9 < stain_under(season.roof(:west)).center.x < -1.7
  expect 1.7 < stain_under(season.roof(:east)).center.x < 1.9
}

fn is_drawn(half: Roof, at: Vec2) -> Bool { stain_under(half).over(white, at) != white }

test "a streak that has run down the wall can be touched" {
  var season = Winter(House {})
  winter.run_for(edit season, 7 * 24)
  streak = vec2(3.46, 1.74)
  expect is_drawn(season.roof(:east), streak)
  expect targets.at(season, streak) == :stain(:east)
}
