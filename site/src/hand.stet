// What pressing and dragging do to the house.
import shading { Vec2, vec2 }
import ./rules/house { Bay, House, Thermostat }
import ./rules/roof { Side }
import ./rules/slope { patch_count }
import ./rules/winter { Winter }
import ./scene/debris { Debris }
import ./scene/loft
import ./scene/plan
import ./scene/profile
import ./targets { Target }

const degrees_per_meter: F32 = 12

// Which of each side's patches the chisel has struck, since she last pressed.
pub type Struck = [[Bool; patch_count]; 2]
pub const none_struck: Struck = [[false; patch_count]; 2]

// A drag goes on doing the job that it began with, wherever it strays. One that begins on nothing
// snaps icicles, since they're too thin for a finger to begin on.
pub type Grip {
  pub readonly target: Target,
  pub readonly at: Vec2,
  pub readonly struck: Struck,
  start: Vec2,
  first_setting: Thermostat,
}

pub fn press(edit season: Winter, edit falling: Debris, point: Vec2) -> Grip {
  claim winter.is_same_minute(old season, season)
  claim result.target == targets.at(old season, point) and identical(result.at, point)
  claim is_pressed(old season, season, result.target)
  claim is_struck_once(old season, season, none_struck, result.struck)

  target = targets.at(season, point)
  var struck = none_struck
  match target {
    :bay(bay) => season.lay_insulation(bay)
    :vent(vent) => season.toggle(vent)
    :snow => rake(edit season, edit falling, point.x, point.x)
    :dam => chip(edit season, edit falling, edit struck, point.x, point.x)
    :icicle => snap(edit season, edit falling, point, point)
    :stain(_) | :thermostat | :nothing => {}
  }

  Grip { target, at: point, struck, start: point, first_setting: season.home.thermostat }
}

pub fn Grip.drag(edit self, edit season: Winter, edit falling: Debris, to: Vec2) {
  claim winter.is_same_minute(old season, season)
  claim @target == old @target and identical(@at, to)
  claim is_dragged(old season, season, old self, to)
  claim is_struck_once(old season, season, old @struck, @struck)

  match @target {
    :bay(_) => unroll_insulation(edit season, @at.x, to.x)
    :thermostat => {
      setting = F32(@first_setting) + (to.y - @start.y) * degrees_per_meter
      season.set_thermostat(setting.round().to_int_clamped(house.coolest, house.warmest))
    }
    :snow => rake(edit season, edit falling, @at.x, to.x)
    :dam => chip(edit season, edit falling, edit @struck, @at.x, to.x)
    :icicle | :nothing => snap(edit season, edit falling, @at, to)
    :stain(_) | :vent(_) => {}
  }

  @at = to
}

// A press has done the job that it landed on, and no other.
pub spec fn is_pressed(before: Winter, after: Winter, target: Target) -> Bool {
  is_home_right = match target {
    :bay(bay) => is_laid(before.home, after.home, bay, bay)
    :vent(vent) => is_toggled(before.home, after.home, vent)
    else => after.home == before.home
  }

  is_home_right and (target is :snow | :dam | :icicle or identical(after.roofs, before.roofs))
}

// A drag has done the job of its grip, and no other.
pub spec fn is_dragged(before: Winter, after: Winter, grip: Grip, to: Vec2) -> Bool {
  is_home_right = match grip.target {
    :bay(_) => is_unrolled(before.home, after.home, loft.bay_at(grip.at.x), loft.bay_at(to.x))
    :thermostat => after.home == House { ..before.home, thermostat: after.home.thermostat }
    else => after.home == before.home
  }

  is_home_right and match grip.target {
    :snow | :dam => true
    :icicle | :nothing => has_same_patches(before, after)
    else => identical(after.roofs, before.roofs)
  }
}

// Each patch that's newly struck has lost 5 cm of its ice, which weighs 5 kg, or all that it had.
// No other has lost any, and no blow is forgotten.
pub spec fn is_struck_once(before: Winter, after: Winter, earlier: Struck, now: Struck) -> Bool {
  every half in 0..2 {
    every patch in 0..patch_count {
      ice = before.roofs[half].account.places[patch].ice
      is_new = now[half][patch] and not earlier[half][patch]
      (now[half][patch] or not earlier[half][patch])
        and after.roofs[half].account.places[patch].ice
          == if is_new { max(ice - 5_000_000, 0) } else { ice }
    }
  }
}

// All that lies on the roof is as it was, though icicles may have fallen.
spec fn has_same_patches(before: Winter, after: Winter) -> Bool {
  every half in 0..2 {
    every patch in 0..patch_count {
      after.roofs[half].account.places[patch] == before.roofs[half].account.places[patch]
    }
  }
}

// The bays from `first` to `last` have a layer more, up to three, and nothing else has changed.
spec fn is_laid(before: House, after: House, first: Int, last: Int) -> Bool {
  (after.is_open, after.thermostat) == (before.is_open, before.thermostat)
    and every bay in 0..house.bay_count {
      layers = before.insulation[bay]
      after.insulation[bay] == if first <= bay <= last and layers < 3 { layers + 1 } else { layers }
    }
}

spec fn is_unrolled(before: House, after: House, from: Bay, to: Bay) -> Bool {
  if from < to {
    is_laid(before, after, from + 1, to)
  } else {
    is_laid(before, after, to, from - 1)
  }
}

spec fn is_toggled(before: House, after: House, vent: house.Vent) -> Bool {
  (after.insulation, after.thermostat) == (before.insulation, before.thermostat)
    and every other: house.Vent {
      (after.has_open(other) != before.has_open(other)) == (other == vent)
    }
}

// Each bay that's entered gets a layer, even if a quick drag jumps over it.
fn unroll_insulation(edit season: Winter, from_x: F32, to_x: F32) {
  (from, to) = (loft.bay_at(from_x), loft.bay_at(to_x))
  for bay in min(from, to)..=max(from, to) {
    if bay != from { season.lay_insulation(bay) }
  }
}

// The patches that a tool reaches on its way between two places.
fn patches_reached(from_x: F32, to_x: F32) -> List<(Side, slope.Patch)> {
  (low, high) = (min(from_x, to_x) - plan.tool_reach, max(from_x, to_x) + plan.tool_reach)
  var found = List<(Side, slope.Patch)>()
  for side in Side.all {
    for patch in 0..patch_count {
      if low <= profile.patch_x(side, patch) <= high { found.push((side, patch)) }
    }
  }

  found
}

fn rake(edit season: Winter, edit falling: Debris, from_x: F32, to_x: F32) {
  claim winter.is_same_minute(old season, season) and season.home == old season.home

  for (side, patch) in patches_reached(from_x, to_x) {
    snow = season.rake(side, patch)
    falling.add_raked(season, side, patch, snow)
  }
}

fn chip(edit season: Winter, edit falling: Debris, edit struck: Struck, from_x: F32, to_x: F32) {
  claim winter.is_same_minute(old season, season) and season.home == old season.home
  claim is_struck_once(old season, season, old struck, struck)

  for (side, patch) in patches_reached(from_x, to_x) {
    if struck[Int(side)][patch] { continue }
    struck[Int(side)][patch] = true
    x = profile.patch_x(side, patch)
    if season.chip(side, patch) > 0 { falling.add_chips(vec2(x, profile.surface_y(season, x))) }
  }
}

fn snap(edit season: Winter, edit falling: Debris, from: Vec2, to: Vec2) {
  claim winter.is_same_minute(old season, season) and season.home == old season.home
  claim has_same_patches(old season, season)

  for (side, icicle) in targets.icicles_across(season, from, to) {
    falling.add_fall(side, season.snap(side, icicle))
  }
}
