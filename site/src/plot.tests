import ./rules/bill { Bill }
import ./rules/house { House }

fn day_of(cents: u32, milligrams: u32) -> Day {
  bill = Bill { insulation: 0, vents: 0, raking: 0, shingles: 0, heating: cents, ceiling: 0 }
  Day { home: House {}, leaked: milligrams, bill }
}

test "a line has a point for each of its days, in dollars or in liters" {
  tried = Entry { which: :kept(1), days: [day_of(10_000, 0), day_of(35_000, 7_500_000)] }
  (dollars, liters) = (Axis([tried], :dollars), Axis([tried], :liters))
  expect dollars.ticks() == [0, 100, 200, 300, 400] and liters.ticks() == [0, 2, 4, 6, 8]
  expect dollars.course(tried) == Course { points: [(0.0, 75.0), (5.0, 12.5)] }
  expect liters.course(tried) == Course { points: [(0.0, 100.0), (5.0, 6.25)] }
}

test "the axis has room for every point, and only a few ticks" (
  figures: List<(u32, u32)>,
  unit: Unit,
) {
  compared =
    figures.map(((cents, leaked)) => Entry { which: :kept(1), days: [day_of(cents, leaked)] })
  axis = Axis(compared, unit)
  expect 2 <= axis.ticks().size <= 6 and axis.ticks().last() == axis.top
  for tried in compared { expect 0.0 <= axis.course(tried).points[0].1 <= 100.0 }
}

const untouched = Entry {
  which: :doing_nothing,
  days: [day_of(5000, 3_000_000), day_of(25_000, 9_000_000), day_of(90_000, 20_000_000)],
}

test "the axis fits doing nothing until one of her tries has a day" {
  compared = [untouched, Entry { which: :kept(1), days: [] }]
  (dollars, liters) = (Axis(compared, :dollars), Axis(compared, :liters))
  expect (dollars.top, liters.top) == (1000, 20)
  for axis in [dollars, liters] {
    expect axis.course(untouched).points.size == 3 and axis.course(untouched).exit is none
  }
}

test "doing nothing leaves through the top of her tries' axis, even on its first day" {
  compared = [
    untouched,
    Entry { which: :kept(1), days: [day_of(9500, 0)] },
    Entry { which: :kept(2), days: [day_of(1000, 0)] },
    Entry { which: :kept(3), days: [] },
  ]

  // $100 is a quarter of the way from day 1's $50 to day 2's $250.
  (dollars, liters) = (Axis(compared, :dollars), Axis(compared, :liters))
  expect dollars.top == 100 and liters.ticks() == [0, 1]
  expect dollars.course(untouched) == Course { points: [(0.0, 50.0)], exit: 1.25 }
  expect liters.course(untouched) == Course { points: [], exit: 0.0 }
}

test "a try that costs more than doing nothing is within the axis too" {
  costly = Entry { which: :kept(1), days: [day_of(140_000, 0)] }
  axis = Axis([untouched, costly], :dollars)
  expect axis.top == 1500
    and axis.course(costly).exit is none
    and axis.course(untouched).exit is none
}
