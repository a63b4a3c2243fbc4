import ../helpers/figures { amounts_of, in_liters }
import ../rules/weather { minutes_per_day }

test "a replay mends the cracks, and starting over also puts the house back as it was found" {
  var world = World()
  world.lift_insulation()
  world.lay_insulation()
  world.toggle(:ridge)
  world.set_thermostat(15)
  _ = world.winter.chip(:west, 11)
  expect amounts_of(world.winter.bill()) == [2400, 4000, 0, 1000, 0, 46]
  world.replay()
  expect amounts_of(world.winter.bill())[..5] == [2400, 4000, 0, 0, 0]
  world.start_over()
  expect world.winter.home.insulation == [1, 1, 0, 0, 1, 1, 1, 1, 0, 1, 1, 1]
  expect world.winter.home == House {} and amounts_of(world.winter.bill()) == [0, 0, 0, 0, 0, 46]
}

test "a replay or a fresh start keeps its try only once that has reached a midnight" {
  is_fresh = each(false, true)
  var world = World()
  for (minute, kept) in [(1439, 0), (1440, 1), (480, 1)] {
    winter.run_until(edit world.winter, minute)
    if is_fresh { world.start_over() } else { world.replay() }
    expect (world.tried.kept.size, world.tried.current) == (kept, kept + 1)
    expect world.winter.days.is_empty()
  }
}

// Which try each row is, its total if it has one, and whether that's the cheapest.
fn totals_on(world: World, day: winter.DayNumber) -> List<(tries.Which, Int?, Bool)> {
  compared = world.tried.compared(tries.doing_nothing(() => {}), world.winter.days)
  tries.standings(compared, day)
    .map(row => (row.which, row.figures.map(ended => ended.bill.total()), row.is_cheapest))
}

// She rakes the lowest two meters of both sides at 08:00 each day, until day 21 ends.
fn rake_daily(edit season: Winter) {
  for day in 0..21 {
    winter.run_until(edit season, day * minutes_per_day + 8 * 60)
    for side in Side.all {
      for patch in 0..20 { _ = season.rake(side, patch) }
    }
  }

  winter.run_until(edit season, 21 * minutes_per_day)
}

test "raking every day is cheapest for a week, and a layer of insulation for three" {
  set_time_limit(120s)
  var world = World()
  rake_daily(edit world.winter)
  world.lay_insulation()
  world.replay()
  for _ in 0..3 { world.skip_to_weeks_end() }
  expect totals_on(world, 7)
    == [(:doing_nothing, 25_608, false), (:kept(1), 7522, true), (:current(2), 10_266, false)]
  expect totals_on(world, 21)
    == [(:doing_nothing, 145_723, false), (:kept(1), 17_281, false), (:current(2), 11_666, true)]

  (raked, insulated) = (world.tried.kept[0].days[20], world.winter.days[20])
  expect raked.home.insulation.sum() == 9 and raked.bill.insulation == 0
  expect in_liters(raked.leaked) == "0.54"
  expect insulated.home.insulation.sum() == 21 and insulated.leaked == 0
}
