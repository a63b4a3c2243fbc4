// A leak's way through the house: from the roof to the attic floor, and from the stain to a bucket.
import shading { Vec2, fract, mix, random, saturate, srgb, vec2 }
import ../rules/roof { Roof }
import ../rules/slope { patch_count }
import ../rules/stains { Stain }
import ./loft
import ./plan
import ./profile
import ./roofing { bright_water, water }
import ./room
import ./shapes { Shape, block, puff, rod }

const pail_y: F32 = plan.floor_y + 0.08
const pail_height: F32 = 0.3
const pail_milligrams: F32 = 20_000_000
const zinc = srgb(0xaab4c2)

pub fn of(half: Roof, time: F32) -> List<Shape> {
  if half.account.leaked == 0 { return [] }
  var parts = List<Shape>()
  for patch in 0..patch_count {
    if not half.leaks_at(patch) { continue }
    x = profile.patch_x(half.side, patch)
    from = vec2(x, plan.roof_y(x) - roofing.thickness)
    parts.push(puff(vec2(x, loft.floor_y + 0.07), 0.13, water, 0.7))
    parts.push(drip(from, loft.floor_y + 0.1, time * 1.1 + random(patch)))
  }

  for stain in half.stains() {
    if half.drips_from(stain) {
      parts.push(drip(room.blot_of(stain).center, pail_y + 0.1, time * 0.7))
    }

    parts += pail(stain)
  }

  parts
}

// A drop swells for the first part of each cycle, and falls for the rest.
fn drip(from: Vec2, to_y: F32, cycles: F32) -> Shape {
  age = fract(cycles)
  fallen = saturate((age - 0.45) / 0.55).powi(2)
  at = vec2(from.x, mix(from.y, to_y, fallen) - 0.015)
  rod(
    at,
    at + vec2(0, fallen * 0.05),
    0.018 * saturate(0.4 + age * 1.5),
    water.mix(bright_water, 0.3),
  )
}

// The pail is cut open like the house, to show how full it is.
fn pail(stain: Stain) -> List<Shape> {
  x = room.blot_of(stain).center.x
  filled = saturate(F32(stain.water) / pail_milligrams).sqrt()
  [
    block(x, pail_y, 0.24, pail_height, zinc, taper: -0.3),
    block(x, pail_y + 0.02, 0.2, pail_height - 0.02, zinc * 0.35, taper: -0.33),
    block(x, pail_y + 0.02, 0.2, 0.01 + filled * (pail_height - 0.05), water, taper: -0.3 * filled),
    block(x, pail_y + pail_height - 0.012, 0.34, 0.024, zinc * 1.3),
  ]
}
