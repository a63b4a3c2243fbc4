import ./bill { Bill }

test "a day is recorded at each of the first 21 midnights, as things then stood" {
  var season = Winter(House {})
  for midnight in 1..=23 {
    winter.run_until(edit season, midnight * 1440 - 1)
    before = copy season.days
    expect before.size == min(midnight - 1, 21)
    season.step()
    now = Day { home: season.home, leaked: season.leaked(), bill: season.bill() }
    season.toggle(:ridge)
    expect season.days == if midnight <= 21 { before + [now] } else { before }
  }
}

test "doing nothing has all 21 days" {
  days = doing_nothing(() => {})
  expect days.size == 21 and days.all(day => day.home == House {})
  expect (days[6].bill.total(), days[20].bill.total()) == (25_608, 145_723)
}

fn costing(totals: [u8]) -> List<Day> {
  totals.map(total => Day {
    home: House {},
    leaked: 0,
    bill: Bill { insulation: 0, vents: 0, raking: total, shingles: 0, heating: 0, ceiling: 0 },
  })
}

test "the latest five tries that reached a midnight are kept, and no number is skipped" (
  ended: List<List<u8>>,
) {
  var tried = Tries()
  for totals in ended { tried.end(costing(totals)) }
  all = ended.filter(totals => totals.size > 0)
  numbered = List.filled_by(all.size, index => Try { number: index + 1, days: costing(all[index]) })
  expect tried.kept == numbered[max(all.size - 5, 0)..] and tried.current == all.size + 1
}

fn marks(totals: [List<u8>], day: DayNumber) -> List<Bool> {
  compared = totals.map(daily => Entry { which: :kept(1), days: costing(daily) })
  standings(compared, day).map(standing => standing.is_cheapest)
}

expect marks([[5, 9], [5, 7], [1], [], [6, 7]], 1) == [false, false, true, false, false]
expect marks([[5, 9], [5, 7], [1], [], [6, 7]], 2) == [false, true, false, false, true]
expect marks([[5, 9], [5, 7], [1], [], [6, 7]], 3) == [false, false, false, false, false]
