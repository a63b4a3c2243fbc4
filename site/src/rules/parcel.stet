// The snow, ice and water that lie in one place, and the heat that turns one into another.

// Masses are in milligrams and heat is in millijoules, so that nothing is lost to rounding.
pub type Mass = Int where it >= 0
pub type Heat = Int where it >= 0

// A milligram of ice takes this much heat to melt, and its water gives as much back to freeze.
pub const melting_heat = 334

// Snow lies on top of ice, so heat from above reaches it first, and heat from below last.
pub type Source = above | below

pub data Parcel { snow: Mass = 0, ice: Mass = 0, water: Mass = 0 }

pub fn Parcel.total(self) -> Int { @snow + @ice + @water }

// Melts as much as the heat pays for, and returns how much that was.
pub fn Parcel.melt(edit self, heat: Heat, source: Source) -> Mass {
  claim result == min(old @snow + old @ice, heat / melting_heat)
  claim @water == old @water + result
  claim @snow + @ice == old @snow + old @ice - result
  claim @snow <= old @snow and @ice <= old @ice

  melted = min(@snow + @ice, heat / melting_heat)
  from_snow = match source {
    :above => min(@snow, melted)
    :below => melted - min(@ice, melted)
  }

  @snow -= from_snow
  @ice -= melted - from_snow
  @water += melted
  melted
}

// Freezes as much water as can give up its melting heat, when the cold can carry off `heat`.
// Returns how much that was.
pub fn Parcel.freeze(edit self, heat: Heat) -> Mass {
  claim result == min(old @water, heat / melting_heat)
  claim self == Parcel { snow: old @snow, ice: old @ice + result, water: old @water - result }

  frozen = min(@water, heat / melting_heat)
  @water -= frozen
  @ice += frozen
  frozen
}
