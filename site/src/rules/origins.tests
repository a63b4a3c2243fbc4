test "a stain has the shares of the water that leaked, and not of the water that ran past" {
  var origins = Origins()
  origins.melt(12, 1, 100, 100)
  origins.melt(13, 4, 500, 500)
  origins.melt(20, 5, 900, 900)
  origins.flow(13, 12, 300, 400)
  origins.leak(12, 40, 40)
  expect (origins.stain[1], origins.stain[4], origins.stain[5]) == (0.25, 0.75, 0)
  expect origins.warm_patch() == WarmPatch { first: 4, last: 4, share: 0.75 }
}

test "there's no warm patch to blame for a dry ceiling, or for the thaw's own water" {
  var origins = Origins()
  expect origins.warm_patch() is none
  origins.melt(12, weather, 100, 100)
  origins.leak(12, 10, 10)
  expect origins.warm_patch() is none
}
