test "parts that are each under a kilogram still add up" {
  var west = Slope(), east = Slope()
  west.add_snow(0, 1_400_000)
  _ = west.warm(0, 700_000 * 334, :above)
  _ = west.drain(0, 700_000)
  east.add_snow(5, 2_700_000)
  _ = east.warm(5, 2_700_000 * 334, :above)
  _ = east.chill(5, 2_000_000 * 334)
  expect Tally(west, east) == Tally { snow: 0, ice: 2, water: 1, runoff: 1, fallen: 4 }
}
