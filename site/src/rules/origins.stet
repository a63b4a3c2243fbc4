// Where the water on one side of the roof was melted. It's followed as if each bay of the attic
// dyed its meltwater a color of its own, so a stain has the colors of whatever supplied it.
import ./house { bay_count }
import ./parcel { Mass }
import ./slope { Patch, overhang_patches, patch_count }

// A source is the heat that rises through a bay, or else the sun and the thaw.
pub const weather = bay_count
pub type Origin = Int where 0 <= it <= weather

// The share that came from each source. The shares add up to 1, unless there's been no water.
type Blend = [F32; weather + 1]
const clear: Blend = [0.0; weather + 1]

// How much water came from each source. It's in nanograms, since a minute's leak may be a single
// milligram, and whole numbers don't drift however many minutes are added up.
pub type Amount = Int where it >= 0
pub type Amounts = [Amount; weather + 1]
const nanograms_per_milligram = 1_000_000

// A leak over the overhang counts as at the wall, which is under the last of its patches.
pub const wall_patch = overhang_patches - 1

// `leaked` is what has come through each patch, and `leaked_from` is where that was melted.
pub type Origins {
  on_roof: [Blend; patch_count] = [clear; patch_count],
  pub readonly leaked: [Mass; patch_count] = [0; patch_count],
  pub readonly leaked_from: [Amounts; patch_count] = [[0; weather + 1]; patch_count],
}

pub fn Origins.new() -> Origins {
  claim every origin: Origin { result.lacks(origin) }
  claim result.leaked.sum() == 0

  Origins {}
}

// None of the water, on the roof or in a stain, is put down to this source.
pub spec fn Origins.lacks(self, origin: Origin) -> Bool {
  every patch in 0..patch_count {
    @on_roof[patch][origin] == 0 and @leaked_from[patch][origin] == 0
  }
}

pub spec fn blames_no_more(before: Origins, after: Origins) -> Bool {
  every origin: Origin {
    if before.lacks(origin) { after.lacks(origin) }
  }
}

// In these two, `total` is how much water the receiver has, now that `added` has joined it.

pub fn Origins.melt(edit self, patch: Patch, origin: Origin, added: Mass, total: Mass) {
  proved require added <= total
  claim every other: Origin {
    if (old self).lacks(other) and (other != origin or added == 0) { @lacks(other) }
  }

  var dye = clear
  dye[origin] = 1
  stir(edit @on_roof[patch], dye, added, total)
}

pub fn Origins.flow(edit self, from: Patch, to: Patch, added: Mass, total: Mass) {
  proved require added <= total
  claim blames_no_more(old self, self)

  dye = copy @on_roof[from]
  stir(edit @on_roof[to], dye, added, total)
}

pub fn Origins.leak(edit self, patch: Patch, added: Mass) {
  claim blames_no_more(old self, self)
  claim @leaked.sum() == (old @leaked).sum() + added
  claim @leaked[max(patch, 9)] == (old @leaked)[max(patch, 9)] + added

  if added == 0 { return }
  counted = max(patch, wall_patch)
  @leaked[counted] += added
  for origin in 0..=weather {
    part = @on_roof[patch][origin] * F32(nanograms_per_milligram)
    @leaked_from[counted][origin] += added * part.round().to_int_clamped(0, nanograms_per_milligram)
  }
}

fn stir(edit blend: Blend, dye: Blend, added: Mass, total: Mass) {
  proved require added <= total
  claim every origin: Origin {
    if (old blend)[origin] == 0 and (dye[origin] == 0 or added == 0) { blend[origin] == 0 }
  }

  if added == 0 { return }
  part = F32(added) / F32(total)
  for origin in 0..=weather { blend[origin] += (dye[origin] - blend[origin]) * part }
}
