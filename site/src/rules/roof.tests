// These answers are worked out by hand, from the size of a patch and the heat that reaches it.
import ./house { House }

fn cloudy_night(air: F32, snowfall: F32) -> Weather {
  Weather { air, cloud: 1, snowfall, sun_height: -1 }
}

// An attic that has settled at this temperature throughout, with the rooms and the sky as warm.
fn attic_at(degrees: house.Thermostat) -> Attic {
  var loft = Attic()
  for _ in 0..600 {
    loft.step(House { thermostat: degrees }, F32(degrees), [F32(degrees); column_count])
  }

  loft
}

// A cold roof after a day in which 30 cm of snow fell.
fn snowed_on() -> Roof {
  var half = Roof(:west)
  for _ in 0..minutes_per_day { half.step(cloudy_night(-10, 30), Attic()) }
  half
}

test "30 cm of snow leaves 10 kg on each patch, less under a milligram a minute for rounding" {
  for cover in snowed_on().account.places[..patch_count] {
    expect 10_000_000 - minutes_per_day < cover.snow <= 10_000_000
    expect cover.ice + cover.water == 0
  }
}

test "snow over 44 cm deep slides to the heap, and is still counted" {
  var half = snowed_on()
  for _ in 0..minutes_per_day { half.step(cloudy_night(-10, 30), Attic()) }
  expect half.account.places[..patch_count].all(cover => cover.snow == 14_666_666)
  expect half.account.places[slope.heap].snow == half.account.fallen - 46 * 14_666_666
}

// 13 W/m² a degree come up through the roof, and 1 / (1/34 + 0.3/0.45) = 1.437 go out through the
// snow. So 130 - 14.37 W/m² are left, which is 693.8 J on a patch in a minute, or 2,077 mg.
test "an attic at 10 degrees melts two grams a minute from under the snow, but none at the edge" {
  var half = snowed_on()
  half.step(cloudy_night(-10, 0), attic_at(10))
  expect half.melting[13..].all(melted => melted == 2077)
  expect half.melting[..overhang_patches].all(melted => melted == 0)
}

test "no water freezes unless something around it is below freezing" {
  air: F32 = each(0.0, 0.5, 8.0)
  var half = snowed_on()
  loft = attic_at(10)
  for _ in 0..120 { half.step(cloudy_night(-10, 0), loft) }
  (released, ice) = (half.account.heat_released, half.account.ice())
  expect ice > 0 and half.account.water() > 0

  for _ in 0..120 { half.step(cloudy_night(air, 0), loft) }
  expect half.account.heat_released == released and half.account.ice() <= ice
}
