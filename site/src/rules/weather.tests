fn at_hour(day: Int, hour: Int) -> Weather { at(day * minutes_per_day + hour * 60) }

test "each day of the first week has the weather that was forecast" {
  expect at_hour(0, 12).sunshine() > 0.8 and at_hour(0, 12).snowfall == 0
  expect at_hour(1, 12).sunshine() == 0 and at_hour(1, 12).snowfall > 9
  expect at_hour(3, 14).air == -13
  expect at_hour(6, 14).air == 8
}

test "the sun doesn't shine at night" { expect at_hour(0, each(0, 5, 19, 23)).sunshine() == 0 }

test "the temperature never jumps, even between weeks" {
  for minute in first_minute..4 * minutes_per_week {
    expect (at(minute + 1).air - at(minute).air).abs() < 0.12
  }
}

// Squalls bring from 0.4 to 1.6 times the mean, and even out over the weeks.
test "the snow that comes is the snow that was forecast" {
  var came: F32 = 0, forecast: F32 = 0
  for day in 0..12 * 7 {
    promised = forecast_for(day).snowfall
    for hour in 3..=21 {
      expect 0.4 * promised <= at_hour(day, hour).snowfall <= 1.6 * promised
    }

    for hour in 0..24 { came += at_hour(day, hour).snowfall / 24 }
    forecast += promised
  }

  expect 0.95 < came / forecast < 1.05
}
