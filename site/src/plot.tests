import ./rules/bill { Bill }
import ./rules/house { House }

fn day_of(cents: u32, milligrams: u32) -> Day {
  bill = Bill { insulation: 0, vents: 0, raking: 0, shingles: 0, heating: cents, ceiling: 0 }
  Day { home: House {}, leaked: milligrams, bill }
}

test "a line has a point for each of its days, in dollars or in liters" {
  tried = Try { number: 1, days: [day_of(10_000, 0), day_of(35_000, 7_500_000)] }
  (dollars, liters) = (Axis([tried], :dollars), Axis([tried], :liters))
  expect dollars.ticks() == [0, 100, 200, 300, 400] and liters.ticks() == [0, 2, 4, 6, 8]
  expect dollars.points(tried) == [(0.0, 75.0), (5.0, 12.5)]
  expect liters.points(tried) == [(0.0, 100.0), (5.0, 6.25)]
}

test "the axis has room for every point, and only a few ticks" (
  figures: List<(u32, u32)>,
  unit: Unit,
) {
  compared = figures.map(((cents, leaked)) => Try { number: 1, days: [day_of(cents, leaked)] })
  axis = Axis(compared, unit)
  expect 2 <= axis.ticks().size <= 6 and axis.ticks().last() == axis.top
  for tried in compared { expect 0.0 <= axis.points(tried)[0].1 <= 100.0 }
}
