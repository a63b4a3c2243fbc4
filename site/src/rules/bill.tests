import ../helpers/figures { amounts_of, in_liters }
import ../helpers/winters { chip_bare }
import ./roof { Side }
import ./slope { patch_count }
import ./weather { minutes_per_week }
import ./winter { Winter, run_until }

fn cracks(season: Winter) -> Int { season.roofs.sum(half => half.crack_count()) }

test "each line's whole amount is rounded up to a cent, and not each part of it" {
  var used = Meter(House {})
  for _ in 0..1000 {
    used.add_raked(200)
    used.add_heat(180_000)
  }

  expect amounts_of(Bill(used, 0, 2000)) == [0, 0, 1, 0, 1, 1]
  used.add_raked(1)
  used.add_heat(1)
  expect amounts_of(Bill(used, 0, 2001)) == [0, 0, 2, 0, 2, 2]
}

test "a house that's left alone only pays for its heating and its ceiling, though snow slides off" {
  var season = Winter(House {})
  expect amounts_of(season.bill()) == [0, 0, 0, 0, 0, 46]
  run_until(edit season, minutes_per_week)
  expect in_liters(season.leaked()) == "47.63"
  expect amounts_of(season.bill()) == [0, 0, 0, 0, 1791, 23_817] and season.bill().total() == 25_608
  run_until(edit season, 3 * minutes_per_week)
  expect in_liters(season.leaked()) == "280.45"
  expect (season.bill().raking, season.bill().total()) == (0, 145_723)
}

test "a bay that has held less than it was found with doesn't pay for another bay's layers" {
  var season = Winter(House { insulation: [0, 0, 0, 0, 0, 0, 0, 0, 0, 0, 0, 3] })
  expect season.bill().insulation == 1600
  season.lay_insulation(0)
  expect season.bill().insulation == 1600
  season.lay_insulation(2)
  expect season.bill().insulation == 2400
}

test "hacking off the dams cracks 24 patches, and lets the water in" {
  var season = Winter(House {})
  for patch in 0..=10 {
    expect season.chip(:west, patch) + season.chip(:west, patch) == 100 * slope.millimeter
  }

  expect cracks(season) == 0
  expect (season.chip(:west, 11) + 50_000) / slope.millimeter == 37
  expect season.bill().shingles == 1000
  expect season.chip(:west, 11) == 0 and season.bill().shingles == 1000

  for side in Side.all { chip_bare(edit season, side, 0, patch_count - 1) }

  expect (cracks(season), season.bill().shingles) == (24, 24_000)
  run_until(edit season, minutes_per_week)
  expect (in_liters(season.leaked()), season.bill().total()) == ("4.21", 27_895)
}

test "raking and snapping icicles crack nothing, and only the snow that's raked is paid for" {
  var season = Winter(House {})
  snow = season.roof(:east).account.places[..patch_count].sum(cover => cover.snow)
  for _ in 0..2 {
    for patch in 0..patch_count { _ = season.rake(:east, patch) }
    for icicle in 0..slope.icicle_count { _ = season.snap(:east, icicle) }
  }

  expect amounts_of(season.bill()) == [0, 0, (snow + 199_999) / 200_000, 0, 0, 46]
}

// Once the thermostat is turned right down, the air over the bare bays is warmer than the rooms.
test "heat that comes back down earns nothing, even against what rises elsewhere" {
  var season = Winter(House { thermostat: 26 }), mixed_minutes = 0
  season.set_thermostat(10)
  for _ in 0..60 {
    before = season.meter.heat_lost
    season.step()
    watts = List.filled_by(72, column => F64(season.loft.heat_loss(season.home, column)) / 10.0)
    if watts.any(flow => flow < -1.0) and watts.any(flow => flow > 1.0) { mixed_minutes += 1 }
    joules = watts.filter(flow => flow > 0.0).sum() * 60.0
    expect (F64(season.meter.heat_lost - before) / 1000.0 - joules).abs() < 0.1
  }

  expect mixed_minutes > 0
}
