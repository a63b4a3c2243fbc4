test "snow can be followed from the roof to an icicle, the heap and the ground" {
  var slope = Slope()
  slope.add_snow(0, 1000)
  expect slope.rake(0, 300) == 300
  expect slope.warm(0, 500 * 334, :below) == 500
  expect slope.spill(2, 400) == 400
  expect slope.chill(place_of(2), 150 * 334) == 150
  expect slope.drain(place_of(2), 1000) == 250
  expect slope.chip(place_of(2), 1000) == 150

  expect slope.places[0] == Parcel { snow: 200, water: 100 }
  expect slope.places[heap] == Parcel { snow: 300, ice: 150 }
  expect (slope.fallen, slope.runoff) == (1000, 250)
}

fn add_water(edit slope: Slope, patch: Patch, mass: Mass) {
  slope.add_snow(patch, mass)
  _ = slope.warm(patch, mass * melting_heat, :above)
}

// A roof with a dam on patch 5, whose top is this far above the shingles of patch 6.
fn dammed(height: Mass) -> Slope {
  var slope = Slope()
  add_water(edit slope, 5, rise_per_patch + height)
  _ = slope.chill(5, (rise_per_patch + height) * melting_heat)
  slope
}

fn settle(edit slope: Slope) {
  for _ in 0..400 {
    for patch in 1..patch_count { _ = slope.trickle(patch) }
  }
}

test "water runs to the edge of a bare roof" {
  var slope = Slope()
  add_water(edit slope, 30, millimeter)
  settle(edit slope)
  expect slope.places[0].water == millimeter
}

test "water backs up behind a dam in a level pond" {
  var slope = dammed(200 * millimeter)
  add_water(edit slope, 30, 210 * millimeter)
  settle(edit slope)
  depths = List.filled_by(5, k => (slope.pond_depth(5 + k) + millimeter / 2) / millimeter)
  expect depths == [0, 120, 70, 20, 0]
}

test "a pond as deep as the overlap stays out, and a milligram more gets in" {
  var slope = dammed(200 * millimeter)
  add_water(edit slope, 6, 75 * millimeter)
  expect slope.seep(6) == 0
  add_water(edit slope, 6, 1)
  expect slope.seep(6) == 1
  expect slope.leaked == 1
}

test "deep water doesn't leak if the dam is too low to hold it" {
  var slope = dammed(75 * millimeter)
  add_water(edit slope, 6, 300 * millimeter)
  add_water(edit slope, 0, 300 * millimeter)
  expect (slope.seep(6), slope.seep(0)) == (0, 0)
}

// The same dam, once a milligram of ice has been chipped off patch 6.
fn dammed_and_cracked(height: Mass) -> Slope {
  var slope = dammed(height)
  add_water(edit slope, 6, 1)
  _ = slope.chill(6, melting_heat)
  _ = slope.chip(6, millimeter)
  slope
}

test "cracked shingles keep out 25 mm and no more, and their neighbors still keep out 75" {
  var slope = dammed_and_cracked(200 * millimeter)
  add_water(edit slope, 6, 25 * millimeter)
  add_water(edit slope, 7, 75 * millimeter)
  expect (slope.seep(6), slope.seep(7)) == (0, 0)
  add_water(edit slope, 6, 1)
  expect slope.seep(6) == 1
}

test "only the blow that takes a patch's last ice cracks it, and new ice doesn't mend it" {
  var slope = dammed(10 * millimeter)
  _ = slope.chip(5, 60 * millimeter - 1)
  _ = slope.chip(6, 50 * millimeter)
  expect not slope.is_cracked.has(true)
  _ = slope.chip(5, 1)
  add_water(edit slope, 5, millimeter)
  _ = slope.chill(5, millimeter * melting_heat)
  expect slope.is_cracked[5] and slope.is_cracked.count(is_cracked => is_cracked) == 1
}

test "ice that melts away cracks nothing" {
  var slope = dammed(10 * millimeter)
  _ = slope.warm(5, 60 * millimeter * melting_heat, :below)
  expect slope.ice() == 0 and not slope.is_cracked.has(true)
}
