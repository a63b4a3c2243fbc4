test "a milligram freezes only when all 334 millijoules have gone" {
  var parcel = Parcel { water: 5 }
  expect parcel.freeze(333) == 0
  expect parcel.freeze(334) == 1
  expect parcel == Parcel { ice: 1, water: 4 }
}

test "the sun melts snow first, and a warm roof melts ice first" {
  var sunlit = Parcel { snow: 10, ice: 10 }, warmed = Parcel { snow: 10, ice: 10 }
  expect sunlit.melt(12 * 334, :above) == 12
  expect warmed.melt(12 * 334, :below) == 12
  expect sunlit == Parcel { ice: 8, water: 12 }
  expect warmed == Parcel { snow: 8, water: 12 }
}
