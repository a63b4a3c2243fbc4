// What a touch would land on.
import shading { Vec2 }
import ./rules/house { Bay, Vent }
import ./rules/winter { Winter }
import ./scene/furniture
import ./scene/loft
import ./scene/plan
import ./scene/vents

pub type Target = nothing | bay(Bay) | vent(Vent) | thermostat

// Small things come first, and can be hit from a little way off.
pub fn at(point: Vec2) -> Target {
  for vent in Vent.all {
    reach: F32 = if vent is :ridge { 0.36 } else { 0.2 }
    if (point - vents.center_of(vent)).length() < reach { return :vent(vent) }
  }

  if (point - furniture.dial).length() < 0.3 { return :thermostat }
  is_in_attic = point.x.abs() < plan.wall_x and plan.ceiling_y < point.y < plan.roof_y(point.x)
  if is_in_attic { :bay(loft.bay_at(point.x)) } else { :nothing }
}

// What touching it would do.
pub fn hint(season: Winter, target: Target) -> Text? {
  match target {
    :nothing => none
    :bay(bay) if season.home.insulation[bay] == house.most_layers => "Fully insulated"
    :bay(_) => "Lay insulation"
    :vent(vent) => if season.home.has_open(vent) { "Shut this vent" } else { "Open this vent" }
    :thermostat => "{season.home.thermostat} °C. Drag up or down"
  }
}
