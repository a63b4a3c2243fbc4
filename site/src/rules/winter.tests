import ../helpers/figures { in_liters, snow_brought }
import ../helpers/winters {
  bare_in_one_bay, chip_bare, only_stain, pass_hours, warm_bays, with_a_bare_middle,
}
import ../scene/room
import ./slope { millimeter }

fn leaked_in_a_week(home: House) -> Int {
  var winter = Winter(home)
  pass_hours(edit winter, 7 * 24)
  winter.leaked()
}

test "she wakes to a leak on the west side, and the east side follows in the week" {
  var winter = Winter(House {})
  expect winter.roof(:west).is_leaking() and winter.roof(:east).account.leaked == 0
  pass_hours(edit winter, 3 * 24)
  expect winter.roof(:east).is_leaking()
}

test "snow melts over the bare bays, and the ice builds up over the overhang" {
  winter = Winter(House {})
  places = winter.roof(:west).account.places
  thickest = places[..patch_count].map(cover => cover.ice).max() else 0
  expect places[..overhang_patches].any(cover => cover.ice == thickest)
  expect thickest > 150 * millimeter
  expect places[28].ice == 0 and places[28].snow < places[4].snow / 2
}

test "insulation or vents keep the ceiling dry for a week, and a cool house only slows the leak" {
  as_found = leaked_in_a_week(House {})
  expect as_found > 40_000_000
  expect leaked_in_a_week(House { insulation: [2; house.bay_count] }) == 0
  expect leaked_in_a_week(House { is_open: [true, true, true] }) == 0
  expect 0 < leaked_in_a_week(House { thermostat: 10 }) < as_found / 3
}

test "a pond halfway up the roof keeps its water until it leaks" {
  winter = with_a_bare_middle()
  expect winter.roofs.map(half => in_liters(half.account.leaked)) == ["6.32", "5.62"]
}

test "a pond in a hole in the dam keeps its water until it leaks, and adds to the wall's stain" {
  var winter = Winter(House {}), through_overhang = 0
  chip_bare(edit winter, :west, 5, 7)
  for _ in 0..3 * weather.minutes_per_day {
    winter.step()
    through_overhang += winter.roof(:west).leaking[..overhang_patches].sum()
  }

  expect (in_liters(winter.roof(:west).account.leaked), in_liters(through_overhang))
    == ("10.75", "4.72")
  expect winter.bill().shingles == 3000
  expect room.blot_of(only_stain(winter, :west)).center.x == -room.farthest_stain_x
}

test "no ice forms on a minute when the air is above freezing" {
  var winter = Winter(House {}), mild_minutes = 0
  pass_hours(edit winter, 5 * 24)
  for _ in 0..2 * weather.minutes_per_day {
    (is_mild, released) = (winter.sky().air > 1, winter.roof(:west).account.heat_released)
    winter.step()
    if is_mild {
      mild_minutes += 1
      expect winter.roof(:west).account.heat_released == released
    }
  }

  expect mild_minutes > 500
}

test "each stain is traced to the bare bays on its own side" {
  var winter = Winter(House {})
  pass_hours(edit winter, 3 * 24)
  expect warm_bays(only_stain(winter, :west)) == (2, 3)
  expect warm_bays(only_stain(winter, :east)) == (8, 8)
  west = only_stain(winter, :west)
  expect (F64(west.melted_by.sum()) / 1e6 / F64(west.water) - 1.0).abs() < 0.001
}

test "if the gap in the insulation is somewhere else, so is the warm patch" {
  var winter = Winter(House { insulation: [1, 1, 1, 1, 0, 0, 1, 1, 1, 1, 1, 1] })
  pass_hours(edit winter, 24)
  expect warm_bays(only_stain(winter, :west)) == (4, 5)
}

// Each of the 92 patches rounds down by under a milligram a minute, and the ledger by under a
// kilogram.
test "the snow that's counted as fallen is what the weather brought, whatever is done to it" {
  set_time_limit(120s)
  var winter = Winter(each(House {}, House { insulation: [0; house.bay_count], thermostat: 26 }))
  for _ in 0..21 {
    for patch in 0..patch_count { _ = winter.rake(:east, patch) }
    pass_hours(edit winter, 24)
    missing = snow_brought(winter.minute) - F64(winter.tally().fallen)
    expect 0.0 <= missing < 1.0 + F64(92 * (winter.minute - weather.first_minute)) / 1e6
  }
}

test "wherever one bay is left bare, a stain on its side is traced to that bay alone" {
  set_time_limit(120s)
  bare = each(0..house.bay_count)
  side: Side = if bare < 6 { :west } else { :east }
  var winter = Winter(bare_in_one_bay(bare))
  while winter.roof(side).account.leaked == 0 and winter.minute < 3 * weather.minutes_per_week {
    winter.step()
  }

  expect warm_bays(only_stain(winter, side)) == (bare, bare)
}
