// Where the water on one side of the roof was melted. It's followed as if each bay of the attic
// dyed its meltwater a color of its own, so a stain has the colors of whatever supplied it.
import ./house { bay_count }
import ./parcel { Mass }
import ./slope { Patch, patch_count }

// A source is the heat that rises through a bay, or else the sun and the thaw.
pub const weather = bay_count
pub type Origin = Int where 0 <= it <= weather

// The share that came from each source. The shares add up to 1, unless there's been no water.
pub type Blend = [F32; weather + 1]
const clear: Blend = [0.0; weather + 1]

// `leak_patch` is the mean place at which the stain's water came through the roof.
pub type Origins {
  on_roof: [Blend; patch_count] = [clear; patch_count],
  pub readonly stain: Blend = clear,
  pub readonly leak_patch: F32 = 0,
}

pub fn Origins.new() -> Origins { Origins {} }

// In each of these, `total` is how much water the receiver has, now that `added` has joined it.

pub fn Origins.melt(edit self, patch: Patch, origin: Origin, added: Mass, total: Mass) {
  var dye = clear
  dye[origin] = 1
  stir(edit @on_roof[patch], dye, added, total)
}

pub fn Origins.flow(edit self, from: Patch, to: Patch, added: Mass, total: Mass) {
  dye = copy @on_roof[from]
  stir(edit @on_roof[to], dye, added, total)
}

pub fn Origins.leak(edit self, patch: Patch, added: Mass, total: Mass) {
  if added == 0 { return }
  stir(edit @stain, @on_roof[patch], added, total)
  @leak_patch += (F32(patch) - @leak_patch) * F32(added) / F32(total)
}

fn stir(edit blend: Blend, dye: Blend, added: Mass, total: Mass) {
  if added == 0 { return }
  part = F32(added) / F32(total)
  for origin in 0..=weather { blend[origin] += (dye[origin] - blend[origin]) * part }
}

// A run of bays, and the share of a stain that they supplied.
pub data WarmPatch { first: house.Bay, last: house.Bay, share: F32 }

// The bay that gave the most to the stain, with those beside it that gave nearly as much. It's none
// if the house's heat had no part in it.
pub fn Origins.warm_patch(self) -> WarmPatch? {
  by_bay = @stain[..bay_count]
  most = try by_bay.max()
  if most == 0 { return none }

  var first = try by_bay.find(most), last = first
  while first > 0 and by_bay[first - 1] > most * 0.75 { first -= 1 }
  while last + 1 < bay_count and by_bay[last + 1] > most * 0.75 { last += 1 }
  WarmPatch { first, last, share: by_bay[first..=last].sum() }
}
