// What a touch would land on.
import shading { Vec2 }
import ./rules/house { Bay, Vent }
import ./rules/icicles
import ./rules/roof { Side }
import ./rules/slope { Icicle, icicle_count }
import ./rules/stains { Stain }
import ./rules/winter { Winter }
import ./scene/eaves
import ./scene/furniture
import ./scene/loft
import ./scene/plan
import ./scene/profile
import ./scene/room
import ./scene/vents

pub type Target = nothing | stain(Stain) | bay(Bay) | vent(Vent) | thermostat | snow | dam | icicle

// Small things come first, and can be hit from a little way off.
pub fn at(season: Winter, point: Vec2) -> Target {
  claim if result is :stain(stain) { season.roof(stain.side).stains().has(stain) }

  for vent in Vent.all {
    reach: F32 = if vent is :ridge { 0.36 } else { 0.2 }
    if (point - vents.center_of(vent)).length() < reach { return :vent(vent) }
  }

  if (point - furniture.dial).length() < 0.3 { return :thermostat }
  if stain_at(season, point) is some(stain) { return :stain(stain) }
  if not icicles_across(season, point, point).is_empty() { return :icicle }
  if point.y > plan.roof_y(point.x) { return on_roof(season, point) }
  is_in_attic = point.x.abs() < plan.wall_x and point.y > plan.ceiling_y
  if is_in_attic { :bay(loft.bay_at(point.x)) } else { :nothing }
}

// A stain can spread over another, and past the middle of the house.
fn stain_at(season: Winter, point: Vec2) -> Stain? {
  is_in_room = point.x.abs() < plan.wall_x and point.y < loft.floor_y
  if not is_in_room { return none }
  drawn = room.in_drawing_order(season)
  if drawn.last_where(stain => room.blot_of(stain).covers(point)) is some(top) { return top }
  drawn.last_where(
    stain => stain.side == plan.side_of(point.x) and room.blot_of(stain).is_near(point)
  )
}

fn on_roof(season: Winter, point: Vec2) -> Target {
  (side, patch) = profile.patch_at(point.x)
  (layers, height) = (profile.layers_on(season.roof(side), patch), point.y - plan.roof_y(point.x))
  if point.x.abs() > plan.eave_x + 0.2 or height > layers.blanket + 0.3 { return :nothing }
  if layers.ice > 0.01 and (height < layers.ice or layers.snow < 0.01) { :dam } else { :snow }
}

// The icicles that a straight swipe passes through, however quick it is and however short they are.
pub fn icicles_across(season: Winter, from: Vec2, to: Vec2) -> List<(Side, Icicle)> {
  var found = List<(Side, Icicle)>()
  for side in Side.all {
    for icicle in 0..icicle_count {
      root = eaves.root_of(side, icicle)
      length = icicles.length(season.roof(side).account, icicle)
      (low, high) = heights_near(root.x, from, to) else continue
      if length > 0 and low < root.y and high > root.y - length { found.push((side, icicle)) }
    }
  }

  found
}

// How low and how high a swipe goes, while it's within five centimeters of `x`.
fn heights_near(x: F32, from: Vec2, to: Vec2) -> (F32, F32)? {
  (west, east) = (max(min(from.x, to.x), x - 0.05), min(max(from.x, to.x), x + 0.05))
  if west > east { return none }
  if from.x == to.x { return (min(from.y, to.y), max(from.y, to.y)) }
  gradient = (to.y - from.y) / (to.x - from.x)
  (one, other) = (from.y + gradient * (west - from.x), from.y + gradient * (east - from.x))
  (min(one, other), max(one, other))
}

// What touching it would do.
pub fn hint(season: Winter, target: Target) -> Text? {
  match target {
    :nothing => none
    :stain(_) => "Where did this come from?"
    :bay(bay) if season.home.insulation[bay] == house.most_layers => "Fully insulated"
    :bay(_) => "Lay insulation"
    :vent(vent) => if season.home.has_open(vent) { "Shut this vent" } else { "Open this vent" }
    :thermostat => "{season.home.thermostat} °C. Drag up or down"
    :snow => "Rake the snow"
    :dam => "Chip the ice, 5 cm a press or drag. To go deeper, let go and begin again. Baring the shingles cracks them"
    :icicle => "Snap it off"
  }
}
