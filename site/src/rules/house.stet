// What the homeowner can change: the insulation, the vents and the thermostat.

// A bay is the space between two ceiling joists. They're counted from the west wall.
pub const bay_count = 12
pub const most_layers = 3
pub const coolest = 10
pub const warmest = 26

pub type Bay = Int where 0 <= it < bay_count
pub type Layers = Int where 0 <= it <= most_layers
pub type Thermostat = Int where coolest <= it <= warmest

pub table Vent | label: Str {
  west_soffit  | "West"
  ridge        | "Ridge"
  east_soffit  | "East"
}

pub const hatch_bay = 8

// Somebody once moved the insulation in bays 2 and 3 to wire a lamp, and the hatch never had any.
pub const as_found: [Layers; bay_count] = [1, 1, 0, 0, 1, 1, 1, 1, 0, 1, 1, 1]

pub data House {
  insulation: [Layers; bay_count] = as_found,
  is_open: [Bool; 3] = [false, false, false],
  thermostat: Thermostat = 21,
}

pub fn House.lay_insulation(edit self, bay: Bay) {
  @insulation[bay] = min(@insulation[bay] + 1, most_layers)
}

pub fn House.lift_insulation(edit self, bay: Bay) {
  @insulation[bay] = max(@insulation[bay] - 1, 0)
}

pub fn House.has_open(self, vent: Vent) -> Bool { @is_open[Int(vent)] }

pub fn House.toggle(edit self, vent: Vent) { @is_open[Int(vent)] = not @has_open(vent) }

// How freely outside air washes through the half of the attic above a soffit, from 0 to 1. Air
// needs both a way in and a way out, so one vent alone does little.
pub fn House.draft(self, soffit: Vent) -> F32 {
  open_count = @is_open.count(is_open => is_open)
  if @has_open(soffit) and @has_open(:ridge) { return 1 }
  if open_count >= 2 { 0.4 } else { 0.12 * F32(open_count) }
}
