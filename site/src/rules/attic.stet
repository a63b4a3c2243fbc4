// The air in the attic, which the rooms warm through the ceiling, and the roof and vents cool.
// Conductances are in watts per square meter per degree. They're about three times a real house's,
// so that a week is enough to see a whole winter's trouble.
import ./heat
import ./house { Bay, House, Layers, bay_count }
import ./parcel { Heat }

// The attic is a row of columns from west to east, each under one patch of the roof.
pub const columns_per_bay = 6
pub const column_count = bay_count * columns_per_bay
pub type Column = Int where 0 <= it < column_count

pub const deck_conductance: F32 = 13
const draft_conductance: F32 = 7

// How readily air mixes with the columns beside it, and how slowly it takes up a change.
const mixing: F32 = 60
const inertia: F32 = 260

table ceiling_conductance(layers: Layers) -> F32 {
  0    => 17.0
  1    => 2.9
  2    => 1.1
  else => 0.4
}

pub fn bay_of(column: Column) -> Bay { column / columns_per_bay }

pub type Attic { pub readonly air: [F32; column_count] = [0.0; column_count] }

pub fn Attic.new() -> Attic { Attic {} }

// Moves each column a minute toward the weighted mean of everything that it touches. `deck` has the
// temperature of the roof above each one.
pub fn Attic.step(edit self, home: House, outside: F32, deck: [F32; column_count]) {
  before = @air
  for column in 0..column_count {
    ceiling = ceiling_conductance(home.insulation[bay_of(column)])
    draft = draft_conductance
      * home.draft(if column < column_count / 2 { :west_soffit } else { :east_soffit })
    neighbors = before[max(column - 1, 0)] + before[min(column + 1, column_count - 1)]
    weighted = inertia * before[column]
      + mixing * neighbors
      + ceiling * F32(home.thermostat)
      + deck_conductance * deck[column]
      + draft * outside
    @air[column] = weighted / (inertia + 2 * mixing + ceiling + deck_conductance + draft)
  }
}

// The watts that rise through a square meter of ceiling under this column.
pub fn Attic.heat_loss(self, home: House, column: Column) -> F32 {
  ceiling_conductance(home.insulation[bay_of(column)]) * (F32(home.thermostat) - @air[column])
}

// The heat that rises through the whole ceiling in a minute, of which each column has a tenth of a
// square meter. Any that comes back down isn't taken off it.
pub fn Attic.heat_risen(self, home: House) -> Heat {
  var watts: F32 = 0
  for column in 0..column_count { watts += max(@heat_loss(home, column), 0) }
  heat.in_a_minute(watts)
}
