// A jagged split through the roof at each patch whose shingles are cracked. It's drawn over the
// roof, so that new ice doesn't hide it.
import shading { Rgb, srgb, vec2 }
import ../rules/roof { Roof }
import ../rules/slope { patch_count }
import ./plan
import ./profile
import ./shapes { Shape, rod }

const shadow = srgb(0x1a0d14)
const split = srgb(0xff2f55)

// Its corners, from where the middle of the patch meets the top of the shingles.
const corners = [vec2(-0.014, 0.004), vec2(0.016, -0.034), vec2(-0.016, -0.07), vec2(0.01, -0.115)]

pub fn of(half: Roof) -> List<Shape> {
  var parts = List<Shape>()
  for patch in 0..patch_count {
    if not half.account.is_cracked[patch] { continue }
    x = profile.patch_x(half.side, patch)
    parts += zigzag(x, 0.018, shadow) + zigzag(x, 0.01, split)
  }

  parts
}

fn zigzag(x: F32, radius: F32, color: Rgb) -> List<Shape> {
  List.filled_by(corners.size - 1, index => {
    rod(corners[index], corners[index + 1], radius, color).placed(vec2(x, plan.roof_y(x)), 1)
  })
}
