// Whatever the homeowner does, the whole simulation keeps the three rules. These are checked here
// from the outside, after every minute.
import ../helpers/winters { bare_in_the_middle, chip_bare }
import ./house { Bay, House, Thermostat, Vent }
import ./roof { Side }
import ./slope { Icicle, Patch, Slope, patch_count }
import ./weather
import ./winter { Winter }

type Deed =
  | wait(hours: Hours)
  | lay(Bay)
  | lift(Bay)
  | toggle(Vent)
  | set(Thermostat)
  | rake(Side, Patch)
  | chip(Side, Patch)
  | snap(Side, Icicle)

type Hours = Int where 1 <= it <= 6
type Deeds = List<Deed> where it.size <= 16

fn perform(edit season: Winter, deed: Deed) {
  match deed {
    :wait(hours) => for _ in 0..hours * 60 { checked_step(edit season) }
    :lay(bay) => season.lay_insulation(bay)
    :lift(bay) => season.lift_insulation(bay)
    :toggle(vent) => season.toggle(vent)
    :set(setting) => season.set_thermostat(setting)
    :rake(side, patch) => _ = season.rake(side, patch)
    :chip(side, patch) => _ = season.chip(side, patch)
    :snap(side, icicle) => _ = season.snap(side, icicle)
  }
}

fn overlap(account: Slope, patch: Patch) -> Int {
  if account.is_cracked[patch] { 2_500_000 } else { 7_500_000 }
}

// A patch must leak if it was deeper under water than its overlap, and some ice below it stands as
// high. No other may. The leak is the last thing in a minute, so it's all that the patch has lost
// since.
fn must_leak(account: Slope, patch: Patch, leak: Int) -> Bool {
  covers = account.places[..patch_count]
  if covers[patch].water + leak <= overlap(account, patch) { return false }
  brim = covers[patch].ice + overlap(account, patch)
  var is_held = false
  for dam in 0..patch {
    if covers[dam].ice - (patch - dam) * 5_000_000 > brim { is_held = true }
  }

  is_held
}

fn checked_step(edit season: Winter) {
  before =
    season.roofs.map(half => (half.account.ice(), half.account.heat_released, half.account.leaked))
  season.step()
  for index, half in season.roofs {
    (account, (ice, released, leaked)) = (half.account, before[index])
    held = account.places.sum(cover => cover.snow + cover.ice + cover.water)
    expect held + account.leaked + account.runoff == account.fallen
    expect (account.ice() - ice) * 334 <= account.heat_released - released
    expect account.leaked - leaked == half.leaking.sum()
    for patch, leak in half.leaking {
      expect (leak > 0) == must_leak(account, patch, leak)
      expect leak == 0 or account.places[patch].water >= overlap(account, patch)
    }
  }
}

test "the rules hold through any meddling" (deeds: Deeds) {
  set_time_limit(120s)
  var season = Winter(House {})
  for deed in deeds {
    perform(edit season, deed)
    checked_step(edit season)
  }
}

test "the rules hold for two weeks after she has chipped some of a dam bare" {
  set_time_limit(120s)
  (from, to) = each((0, 11), (5, 7), (9, 11))
  var season = Winter(House {}), shallow_leaks = 0
  chip_bare(edit season, :west, from, to)
  for _ in 0..2 * weather.minutes_per_week {
    checked_step(edit season)
    half = season.roof(:west)
    for patch, leak in half.leaking {
      if leak > 0 and half.account.places[patch].water < 7_000_000 { shallow_leaks += 1 }
    }
  }

  expect shallow_leaks > 0
}

test "the rules hold for six weeks in the worst of houses, and its ice stays in the picture" {
  set_time_limit(120s)
  var season = Winter(House { insulation: [0; house.bay_count], thermostat: 26 })
  for _ in 0..6 * weather.minutes_per_week { checked_step(edit season) }
  expect season.leaked() > 0 and season.roof(:west).dam_height() < 0.7
}

test "the rules hold when the dam and its leak are halfway up the roof" {
  set_time_limit(120s)
  var season = Winter(House { ..bare_in_the_middle, thermostat: 26 })
  var leaked_high_up = 0
  for _ in 0..3 * weather.minutes_per_week {
    checked_step(edit season)
    leaked_high_up += season.roof(:west).leaking[24..].sum()
  }

  expect leaked_high_up > 0
}
