test "snow can be followed from the roof to an icicle, the heap and the ground" {
  var slope = Slope()
  slope.add_snow(0, 1000)
  expect slope.rake(0, 300) == 300
  expect slope.warm(0, 500 * 334, :below) == 500
  expect slope.pour(0, place_of(2), 400) == 400
  expect slope.chill(place_of(2), 150 * 334) == 150
  expect slope.drain(place_of(2), 1000) == 250
  slope.snap(2)

  expect slope.places[0] == Parcel { snow: 200, water: 100 }
  expect slope.places[heap] == Parcel { snow: 300, ice: 150 }
  expect (slope.fallen, slope.runoff) == (1000, 250)
}
