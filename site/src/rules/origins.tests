import ./stains { Percents, WarmPatch }

test "a stain has the shares of the water that leaked, and not of the water that ran past" {
  var origins = Origins()
  origins.melt(12, 1, 100, 100)
  origins.melt(13, 4, 500, 500)
  origins.melt(20, 5, 900, 900)
  origins.flow(13, 12, 300, 400)
  origins.leak(12, 40)
  stain = stains.gather(:west, origins)[0]
  expect (stain.melted_by[1], stain.melted_by[4], stain.melted_by[5]) == (10_000_000, 30_000_000, 0)
  expect stain.warm_patch() == WarmPatch { first: 4, last: 4 }
  expect stain.percents(WarmPatch { first: 4, last: 4 })
    == Percents { patch: 75, attic: 25, weather: 0 }
}
