// What pressing and dragging do to the house.
import shading { Vec2, vec2 }
import ./rules/heat
import ./rules/house { Thermostat }
import ./rules/roof { Side }
import ./rules/slope { patch_count }
import ./rules/winter { Winter }
import ./scene/debris { Debris }
import ./scene/loft
import ./scene/profile
import ./targets { Target }

const degrees_per_meter: F32 = 12
const reach: F32 = 0.16

// A drag goes on doing the job that it began with, wherever it strays.
pub type Grip {
  pub readonly target: Target,
  pub readonly at: Vec2,
  start: Vec2,
  first_setting: Thermostat,
}

pub fn press(edit season: Winter, edit falling: Debris, point: Vec2) -> Grip {
  target = targets.at(season, point)
  match target {
    :bay(bay) => season.home.lay_insulation(bay)
    :vent(vent) => season.home.toggle(vent)
    :snow => rake(edit season, edit falling, point.x, point.x)
    :dam => chip(edit season, edit falling, point.x, point.x)
    :icicle => snap(edit season, edit falling, point, point)
    :stain(_) | :thermostat | :nothing => {}
  }

  Grip { target, at: point, start: point, first_setting: season.home.thermostat }
}

pub fn Grip.drag(edit self, edit season: Winter, edit falling: Debris, to: Vec2) {
  match @target {
    :bay(_) => unroll_insulation(edit season, @at.x, to.x)
    :thermostat => {
      setting = F32(@first_setting) + (to.y - @start.y) * degrees_per_meter
      season.home.thermostat = setting.round().to_int_clamped(house.coolest, house.warmest)
    }
    :snow => rake(edit season, edit falling, @at.x, to.x)
    :dam if profile.patch_at(to.x) != profile.patch_at(@at.x) =>
      chip(edit season, edit falling, @at.x, to.x)
    :icicle => snap(edit season, edit falling, @at, to)
    :dam | :stain(_) | :vent(_) | :nothing => {}
  }

  @at = to
}

// Each bay that's entered gets a layer, even if a quick drag jumps over it.
fn unroll_insulation(edit season: Winter, from_x: F32, to_x: F32) {
  (from, to) = (loft.bay_at(from_x), loft.bay_at(to_x))
  for bay in min(from, to)..=max(from, to) {
    if bay != from { season.home.lay_insulation(bay) }
  }
}

// The patches that a tool reaches on its way between two places.
fn swept(from_x: F32, to_x: F32) -> List<(Side, slope.Patch)> {
  (low, high) = (min(from_x, to_x) - reach, max(from_x, to_x) + reach)
  var found = List<(Side, slope.Patch)>()
  for side in Side.all {
    for patch in 0..patch_count {
      if low <= profile.patch_x(side, patch) <= high { found.push((side, patch)) }
    }
  }

  found
}

pub fn rake(edit season: Winter, edit falling: Debris, from_x: F32, to_x: F32) {
  for (side, patch) in swept(from_x, to_x) {
    depth = heat.snow_depth(season.rake(side, patch))
    x = profile.patch_x(side, patch)
    if depth > 0.01 {
      falling.add_clods(vec2(x, profile.surface_y(season, x) + depth / 2), depth)
    }
  }
}

fn chip(edit season: Winter, edit falling: Debris, from_x: F32, to_x: F32) {
  for (side, patch) in swept(from_x, to_x) {
    x = profile.patch_x(side, patch)
    if season.chip(side, patch) > 0 { falling.add_chips(vec2(x, profile.surface_y(season, x))) }
  }
}

// A quick swipe is tried at many points along its way, so that it can't skip an icicle.
fn snap(edit season: Winter, edit falling: Debris, from: Vec2, to: Vec2) {
  for k in 0..=30 {
    (side, icicle) = targets.icicle_at(season, from.mix(to, F32(k) / 30)) else continue
    falling.add_fall(side, season.snap(side, icicle))
  }
}
