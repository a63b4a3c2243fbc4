const lamp_bay = 3

// The air over the lamp, after a cold night under a roof that's held at freezing.
fn air_over_lamp(home: House) -> F32 { settled(home).air[lamp_bay * columns_per_bay] }

fn settled(home: House) -> Attic {
  var attic = Attic()
  for _ in 0..600 { attic.step(home, -10, [0.0; column_count]) }
  attic
}

test "the attic is warmest over the bays that have no insulation" {
  air = settled(House {}).air
  warmest = air.find(air.max() else panic("the attic has columns")) else panic("it was just found")
  expect bay_of(warmest) is 2 | 3
  expect air[8 * columns_per_bay + 3] > air[11 * columns_per_bay + 3] + 1
}

test "insulation, a draft and a lower thermostat each cool the attic" {
  as_found = air_over_lamp(House {})
  expect air_over_lamp(House { insulation: [3; bay_count] }) < as_found - 7
  expect air_over_lamp(House { is_open: [true, true, false] }) < as_found - 3
  expect air_over_lamp(House { thermostat: 15 }) < as_found - 2
}

test "one vent alone does little" {
  expect air_over_lamp(House { is_open: [true, false, false] }) > air_over_lamp(House {}) - 1
}
