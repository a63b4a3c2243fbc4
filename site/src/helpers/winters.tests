// Houses and winters for tests to start from, and things to do to them.
import ../rules/house { Bay, House, bay_count }
import ../rules/roof { Side }
import ../rules/slope { Patch }
import ../rules/stains { Stain }
import ../rules/winter { Winter }

pub fn pass_hours(edit season: Winter, hours: Int) {
  for _ in 0..hours * 60 { season.step() }
}

// Takes all the ice off these patches, which cracks any that had some.
pub fn chip_bare(edit season: Winter, side: Side, first: Patch, last: Patch) {
  for patch in first..=last {
    while season.chip(side, patch) > 0 {}
  }
}

pub fn only_stain(season: Winter, side: Side) -> Stain {
  [stain] = season.roof(side).stains() else panic("the {side.label} side should have one stain")
  stain
}

// The first and last bays of a stain's warm patch.
pub fn warm_bays(stain: Stain) -> (Int, Int)? {
  found = try stain.warm_patch()
  (found.first, found.last)
}

pub fn bare_in_one_bay(bay: Bay) -> House {
  var home = House { insulation: [2; bay_count], thermostat: 26 }
  home.insulation[bay] = 0
  home
}

// Its dams and ponds form halfway up the roof.
pub const bare_in_the_middle = House {
  insulation: [3, 3, 3, 0, 0, 0, 0, 0, 0, 3, 3, 3],
  is_open: [true, true, true],
}

// Five weeks after she has made the house so on Monday, new dams have leaked halfway up the roof.
pub fn with_a_bare_middle() -> Winter {
  var season = Winter(House {})
  season.refit(bare_in_the_middle)
  pass_hours(edit season, 35 * 24)
  season
}

// The west side has one stain by the wall and another a meter in. She has since stripped the attic,
// and the leaks by the wall are within two days of growing up to the others.
pub fn with_stains_about_to_meet() -> Winter {
  var season = Winter(House {})
  insulation: [house.Layers; _] = [3, 3, 0, 0, 0, 0, 0, 0, 0, 0, 3, 3]
  season.refit(House { insulation, is_open: [true; 3], thermostat: 26 })
  pass_hours(edit season, 35 * 24)
  season.refit(House { insulation: [0; bay_count], thermostat: 26 })
  pass_hours(edit season, 6 * 24)
  expect season.roof(:west).stains().size == 2
  season
}
