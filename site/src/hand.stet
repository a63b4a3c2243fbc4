// What pressing and dragging do to the house.
import shading { Vec2 }
import ./rules/house { Thermostat }
import ./rules/winter { Winter }
import ./scene/loft
import ./targets { Target }

const degrees_per_meter: F32 = 12

// A drag goes on doing the job that it began with, wherever it strays.
pub type Grip {
  pub readonly target: Target,
  pub readonly at: Vec2,
  start: Vec2,
  first_setting: Thermostat,
}

pub fn press(edit season: Winter, point: Vec2) -> Grip {
  target = targets.at(point)
  match target {
    :bay(bay) => season.home.lay_insulation(bay)
    :vent(vent) => season.home.toggle(vent)
    :thermostat | :nothing => {}
  }

  Grip { target, at: point, start: point, first_setting: season.home.thermostat }
}

pub fn Grip.drag(edit self, edit season: Winter, to: Vec2) {
  match @target {
    :bay(_) => unroll_insulation(edit season, @at.x, to.x)
    :thermostat => {
      setting = F32(@first_setting) + (to.y - @start.y) * degrees_per_meter
      season.home.thermostat = setting.round().to_int_clamped(house.coolest, house.warmest)
    }
    :vent(_) | :nothing => {}
  }

  @at = to
}

// Each bay that's entered gets a layer, even if a quick drag jumps over it.
fn unroll_insulation(edit season: Winter, from_x: F32, to_x: F32) {
  (from, to) = (loft.bay_at(from_x), loft.bay_at(to_x))
  for bay in min(from, to)..=max(from, to) {
    if bay != from { season.home.lay_insulation(bay) }
  }
}
