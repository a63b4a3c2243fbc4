import shading { vec2 }
import ./rules/house { House }

test "a drag through the attic lays one layer in each bay that it crosses" {
  var season = Winter(House {})
  var grip = press(edit season, vec2(-2.1, 3))
  grip.drag(edit season, vec2(-2, 3.1))
  grip.drag(edit season, vec2(0.2, 1))
  expect season.home.insulation == [1, 1, 1, 1, 2, 2, 2, 1, 0, 1, 1, 1]
}

test "a touch opens just the vent that it's on" {
  (point, is_open) = each(
    (vec2(-3.9, 2.7), [true, false, false]),
    (vec2(0, 5.8), [false, true, false]),
    (vec2(3.9, 2.7), [false, false, true]),
  )
  var season = Winter(House {})
  _ = press(edit season, point)
  expect season.home == House { is_open }
}

test "the thermostat follows a drag, as far as its ends" {
  var season = Winter(House {})
  var grip = press(edit season, vec2(-0.3, 1.6))
  grip.drag(edit season, vec2(-0.3, 1.35))
  expect season.home.thermostat == 18
  grip.drag(edit season, vec2(3, 9))
  expect season.home.thermostat == 26
}
