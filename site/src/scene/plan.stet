// Where everything is, in meters. x runs east from the middle of the house, and y up from the
// ground.
import shading { Vec2, abs, vec2 }
import ../rules/heat
import ../rules/roof { Side }
import ../rules/slope

pub const patch_width: F32 = 0.1
pub const pitch: F32 = heat.depth(slope.rise_per_patch) / patch_width

pub const floor_y: F32 = 0.3
pub const ceiling_y: F32 = 2.7
pub const eave_y: F32 = 2.94

// These are distances from the middle, on either side.
pub const eave_x: F32 = F32(slope.patch_count) * patch_width
pub const wall_x: F32 = F32(slope.patch_count - slope.overhang_patches) * patch_width
pub const siding_x: F32 = wall_x + 0.18

// A rake or a chisel works this far to either side of where it is.
pub const tool_reach: F32 = 0.16

pub const ridge_y: F32 = eave_y + eave_x * pitch

// The height of the shingles.
pub fn roof_y(x: F32) -> F32 { ridge_y - abs(x) * pitch }

// -1 for the west and 1 for the east.
pub fn outward(side: Side) -> F32 {
  if side is :west { -1 } else { 1 }
}

pub fn side_of(x: F32) -> Side {
  if x < 0 { :west } else { :east }
}

// The point that's this far from the middle on a side.
pub fn on_side(side: Side, distance: F32, y: F32) -> Vec2 { vec2(outward(side) * distance, y) }
