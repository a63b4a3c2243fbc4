// The cut edges of the house, and its chimney.
import shading { Rgb, fract, random, sin, srgb, vec2 }
import ../rules/house { House }
import ../rules/roof { Side }
import ./loft
import ./plan { ceiling_y, eave_x, floor_y, siding_x, wall_x }
import ./shapes { Shape, block, puff }

const siding = srgb(0xb23a32)
const trim = srgb(0xf3ede2)
const timber = srgb(0x6d4526)
const stone = srgb(0x7b8190)
pub const brick = srgb(0xa8533d)
pub const mortar = srgb(0xcdb5a0)

pub const chimney_x: F32 = 0.78
const chimney_top: F32 = 5.7

pub fn shell() -> List<Shape> {
  var parts = List<Shape>()
  for side in Side.all { add_wall(edit parts, plan.outward(side)) }
  add_courses(
    edit parts,
    block(0, 0, 2 * siding_x, floor_y - 0.09, stone * 0.45),
    stone,
    0.36,
    0.105,
  )
  parts.push(block(0, floor_y - 0.09, 2 * siding_x, 0.09, timber))
  parts.push(block(0, ceiling_y, 2 * siding_x, loft.floor_y - ceiling_y, trim * 0.8))

  // The hatch is a thin board in the ceiling.
  hatch_x = loft.bay_x(house.hatch_bay)
  parts.push(block(hatch_x, ceiling_y - 0.025, 0.52, 0.085, timber * 1.6))
  parts.push(block(hatch_x + 0.16, ceiling_y - 0.3, 0.008, 0.29, trim * 0.5))
  parts.push(block(hatch_x + 0.16, ceiling_y - 0.35, 0.035, 0.06, siding, rounding: 0.017))
  parts
}

fn add_wall(edit parts: List<Shape>, outward: F32) {
  height = ceiling_y - floor_y
  parts.push(block(outward * (wall_x + 0.07), floor_y, 0.16, height, timber))
  parts.push(block(outward * (wall_x + 0.07), floor_y, 0.09, height, srgb(0xe8c56a)))
  for k in 0..15 {
    clapboard =
      block(outward * (siding_x - 0.01), floor_y + F32(k) * 0.16, 0.07, 0.165, siding, taper: 0.45)
    parts.push(clapboard)
  }

  // The soffit closes the underside of the eave, and the fascia closes its end.
  parts.push(block(outward * (siding_x + eave_x) / 2, ceiling_y, eave_x - siding_x, 0.045, trim))
  parts.push(block(outward * (eave_x - 0.02), ceiling_y, 0.045, 0.2, trim))
}

// Fills a block with rows of bricks or stones, each row half a brick along from the last.
pub fn add_courses(edit parts: List<Shape>, wall: Shape, color: Rgb, length: F32, height: F32) {
  parts.push(wall)
  (low, high) = (wall.center - wall.half, wall.center + wall.half)
  for row in 0..(wall.half.y * 2 / height).round().to_int_clamped(0, 99) {
    for k in 0..=(wall.half.x * 2 / length).ceil().to_int_clamped(0, 99) {
      start = low.x + (F32(k) - F32(row % 2) / 2) * length
      (left, right) = (max(start, low.x), min(start + length - 0.014, high.x))
      if right - left < 0.03 { continue }
      tint = color * (0.75 + random(row * 100 + k) * 0.5)
      parts.push(
        block((left + right) / 2, low.y + F32(row) * height, right - left, height - 0.014, tint)
      )
    }
  }
}

// The chimney stands behind the roof, and smokes more as the thermostat goes up.
pub fn chimney(home: House, time: F32) -> List<Shape> {
  var parts = List<Shape>()
  for k in 0..22 {
    age = fract(time * 0.13 + F32(k) / 22)
    drift = vec2(age * age * 2.2 + sin(age * 9 + F32(k)) * 0.1 * age, age * 1.3)
    thickness = F32(home.thermostat - 7) / 45 * (1 - age) * (1 - age)
    parts.push(
      puff(vec2(chimney_x, chimney_top) + drift, 0.17 + age * 0.5, srgb(0xe6e9f0), thickness)
    )
  }

  add_courses(edit parts, block(chimney_x, chimney_top - 1.2, 0.48, 1.2, mortar), brick, 0.19, 0.1)
  parts.push(block(chimney_x, chimney_top, 0.6, 0.08, stone))
  parts
}
