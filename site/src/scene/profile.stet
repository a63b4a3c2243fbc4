// What lies on the roof from one eave to the other, in meters, as the shaders need it.
import shading { floor, mix, saturate, sqrt }
import ../rules/heat
import ../rules/parcel { Mass }
import ../rules/roof { Roof, Side }
import ../rules/slope { Patch, patch_count }
import ../rules/winter { Winter }
import ./plan { eave_x, patch_width }
import ./ponds

const sample_count = 2 * patch_count
type Index = Int where 0 <= it < sample_count

// `ice` and `snow` are thicknesses, and `blanket` is how far the top of the snow is above the
// shingles. `flow`, `melt` and `leak` are strengths from 0 to 1.
pub data Layers { ice: F32, snow: F32, blanket: F32, flow: F32, melt: F32, leak: F32 }
pub Layers is vector

// A pond's level is a height above the ground, and is 0 where there's no pond.
pub data Profile {
  layers: [Layers; sample_count],
  pond_levels: [F32; sample_count],
  overlaps: [F32; sample_count],
}

// The snow on each side's patches that counts as raked, but is drawn until her rake gets there.
pub type Unswept = [[Mass; patch_count]; 2]
pub const all_swept: Unswept = [[0; patch_count]; 2]

// Where the middle of a patch is.
pub fn patch_x(side: Side, patch: Patch) -> F32 {
  plan.outward(side) * (eave_x - (F32(patch) + 0.5) * patch_width)
}

// The top of whatever lies on the roof at `x`.
pub fn surface_y(season: Winter, x: F32) -> F32 {
  (side, patch) = patch_at(x)
  plan.roof_y(x) + layers_on(season.roof(side), patch).blanket
}

// The patch that's at `x`, or nearest to it.
pub fn patch_at(x: F32) -> (Side, Patch) {
  patch = ((eave_x - x.abs()) / patch_width).to_int_clamped(0, patch_count - 1)
  (plan.side_of(x), patch)
}

pub fn Profile.new(season: Winter, unswept: Unswept = all_swept) -> Profile {
  bare = Layers { ice: 0, snow: 0, blanket: 0, flow: 0, melt: 0, leak: 0 }
  var profile = Profile {
    layers: [bare; sample_count],
    pond_levels: [0.0; sample_count],
    overlaps: [0.0; sample_count],
  }

  for half in season.roofs {
    for patch in 0..patch_count {
      index = if half.side is :west { patch } else { sample_count - 1 - patch }
      lingering = heat.snow_depth(unswept[Int(half.side)][patch])
      profile.layers[index] = layers_on(half, patch)
        + Layers { ..bare, snow: lingering, blanket: lingering }
      profile.pond_levels[index] = pond_level(half, patch)
      profile.overlaps[index] = heat.depth(half.account.overlap(patch))
    }
  }

  profile
}

pub fn layers_on(half: Roof, patch: Patch) -> Layers {
  cover = half.account.places[patch]
  Layers {
    ice: heat.depth(cover.ice),
    snow: heat.snow_depth(cover.snow),
    blanket: heat.depth(cover.ice + cover.water) + heat.snow_depth(cover.snow),
    flow: saturate(sqrt(F32(half.running[max(patch, 1)].abs()) / 30_000)),
    melt: saturate(F32(half.melting[patch]) / 2000),
    leak: if half.leaks_at(patch) { 1 } else { 0 },
  }
}

fn pond_level(half: Roof, patch: Patch) -> F32 {
  if half.account.pond_depth(patch) < ponds.drawn_from { return 0 }
  cover = half.account.places[patch]
  plan.roof_y(patch_x(half.side, patch)) + heat.depth(cover.ice + cover.water)
}

fn index_of(position: F32) -> Index { position.to_int_clamped(0, sample_count - 1) }

// A smooth curve through the three patches around `x`.
pub fn Profile.at(self, x: F32) -> Layers {
  position = (x + eave_x) / patch_width
  t = position - floor(position)
  (before, after) = ((1 - t) * (1 - t) / 2, t * t / 2)
  @layers[index_of(position - 1)] * before
    + @layers[index_of(position + 1)] * after
    + @layers[index_of(position)] * (1 - before - after)
}

// A pond reaches a little past its last patch, so that it stays level all the way to its shores.
pub fn Profile.pond_level_at(self, x: F32) -> F32 {
  position = (x + eave_x) / patch_width
  max(@pond_levels[index_of(position - 0.5)], @pond_levels[index_of(position + 0.5)])
}

// This runs straight from one patch's middle to the next, since a curve would miss a single crack.
pub fn Profile.overlap_at(self, x: F32) -> F32 {
  position = (x + eave_x) / patch_width - 0.5
  mix(@overlaps[index_of(position)], @overlaps[index_of(position + 1)], position - floor(position))
}
