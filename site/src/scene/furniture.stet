// What's in the room.
import math
import shading { direction, noise, random, sin, srgb, vec2 }
import ../rules/house { House }
import ./plan { ceiling_y }
import ./room { back_floor_y, window, window_half }
import ./shapes { Shape, block, disc, lamp, puff, rod }
import ./stage { Stage }
import ./walls { chimney_x }

const cream = srgb(0xfbf5e8)
const walnut = srgb(0x6b4023)
const soot = srgb(0x201618)
const navy = srgb(0x35507f)
const rust = srgb(0xc4532f)
const mustard = srgb(0xe0a52e)
const leaf = srgb(0x3f8a4f)

// Things stand a little way out from the back wall.
const stand_y: F32 = back_floor_y - 0.08

pub const sofa_x: F32 = -1.55
pub const dial = vec2(-0.32, 1.62)

pub fn all(home: House, time: F32) -> List<Shape> {
  window_at(-window.x)
    + window_at(window.x)
    + picture()
    + fireplace()
    + thermostat(home)
    + sofa()
    + table_and_plant()
    + cat(time)
    + hanging_lamp()
}

fn window_at(x: F32) -> List<Shape> {
  (half, sill_y) = (window_half, window.y - window_half.y)
  var parts = List<Shape>()
  for k in -1..=1 {
    thickness: F32 = if k == 0 { 0.025 } else { 0.05 }
    parts.push(block(x + F32(k) * half.x, sill_y, thickness, 2 * half.y, cream))
    parts.push(
      block(x, window.y + F32(k) * half.y - thickness / 2, 2 * half.x + 0.05, thickness, cream)
    )
  }

  parts.push(block(x, sill_y - 0.05, 2 * half.x + 0.2, 0.05, cream * 0.85))
  for k in -1..=1 by 2 {
    parts.push(
      block(x + F32(k) * (half.x + 0.03), sill_y + 0.04, 0.13, 2 * half.y + 0.02, rust, taper: -0.5)
    )
  }

  parts + [block(x, window.y + half.y + 0.04, 2 * half.x + 0.36, 0.025, walnut)]
}

fn picture() -> List<Shape> {
  [
    block(-1.02, 1.5, 0.46, 0.38, walnut),
    block(-1.02, 1.53, 0.4, 0.32, srgb(0x9fd4e4)),
    disc(vec2(-0.91, 1.77), 0.04, mustard),
    block(-1.02, 1.53, 0.4, 0.09, navy),
    block(-1.07, 1.63, 0.15, 0.17, cream, rounding: 0, taper: 1),
  ]
}

fn fireplace() -> List<Shape> {
  var parts = [block(chimney_x, 1.45, 0.74, 0.98, cream * 0.86)].list()
  walls.add_courses(
    edit parts,
    block(chimney_x, stand_y + 0.04, 1.06, 0.9, walls.mortar),
    walls.brick,
    0.19,
    0.1,
  )
  parts + [
    block(chimney_x, stand_y, 0.62, 0.66, soot, rounding: 0.14),
    block(chimney_x, stand_y - 0.03, 1.22, 0.1, srgb(0x8b8e99)),
    block(chimney_x, stand_y + 0.93, 1.22, 0.07, walnut),
    rod(
      vec2(chimney_x - 0.19, stand_y + 0.11),
      vec2(chimney_x + 0.17, stand_y + 0.15),
      0.04,
      walnut,
    ),
    block(chimney_x - 0.44, stand_y + 1, 0.05, 0.2, navy),
    block(chimney_x - 0.38, stand_y + 1, 0.05, 0.17, mustard),
    block(chimney_x + 0.42, stand_y + 1, 0.12, 0.16, leaf, rounding: 0.035, taper: 0.3),
  ]
}

fn thermostat(home: House) -> List<Shape> {
  warmth = F32(home.thermostat - house.coolest) / F32(house.warmest - house.coolest)
  (bulb, color) = (dial - vec2(0, 0.11), srgb(0x2f8fe0).mix(srgb(0xe8361f), warmth))
  [
    block(dial.x, dial.y - 0.19, 0.19, 0.38, walnut, rounding: 0.04),
    block(dial.x, dial.y - 0.175, 0.16, 0.35, cream, rounding: 0.03),
    rod(bulb, bulb + vec2(0, 0.24), 0.018, soot.mix(cream, 0.5)),
    rod(bulb, bulb + vec2(0, 0.05 + warmth * 0.19), 0.018, color),
    disc(bulb, 0.038, color),
  ]
}

// A clock over the fireplace, which keeps the winter's time.
pub fn clock(minute_of_day: F32) -> List<Shape> {
  center = vec2(chimney_x, 1.92)
  hour_hand = direction(math.tau * (0.25 - minute_of_day / 720))
  var parts = [disc(center, 0.2, walnut), disc(center, 0.17, cream)].list()
  for hour in 0..12 {
    parts.push(disc(center + direction(F32(hour) * math.tau / 12) * 0.14, 0.009, soot))
  }

  parts + [rod(center, center + hour_hand * 0.1, 0.012, soot)]
}

fn sofa() -> List<Shape> {
  [
    block(-1.1, plan.floor_y + 0.03, 2.9, 0.13, rust, rounding: 0.06, taper: 0.06),
    block(-1.1, plan.floor_y + 0.06, 2.5, 0.07, mustard, rounding: 0.03, taper: 0.04),
    block(sofa_x - 0.62, stand_y - 0.04, 0.06, 0.12, walnut),
    block(sofa_x + 0.62, stand_y - 0.04, 0.06, 0.12, walnut),
    block(sofa_x, stand_y + 0.2, 1.36, 0.56, navy * 0.8, rounding: 0.12),
    block(sofa_x, stand_y + 0.06, 1.44, 0.17, navy * 0.65, rounding: 0.04),
    block(sofa_x - 0.3, stand_y + 0.22, 0.59, 0.13, navy * 1.35, rounding: 0.05),
    block(sofa_x + 0.3, stand_y + 0.22, 0.59, 0.13, navy * 1.35, rounding: 0.05),
    Shape {
      ..block(sofa_x + 0.43, stand_y + 0.35, 0.28, 0.27, mustard, rounding: 0.07),
      angle: -0.25,
    },
    block(sofa_x - 0.69, stand_y + 0.06, 0.19, 0.46, navy, rounding: 0.08),
    block(sofa_x + 0.69, stand_y + 0.06, 0.19, 0.46, navy, rounding: 0.08),
  ]
}

fn table_and_plant() -> List<Shape> {
  (x, top) = (window.x - 0.05, stand_y + 0.55)
  var parts = [
    block(x - 0.33, stand_y - 0.02, 0.05, 0.56, walnut),
    block(x + 0.33, stand_y - 0.02, 0.05, 0.56, walnut),
    block(x, top - 0.02, 0.9, 0.06, walnut * 1.5),
    block(x - 0.26, top + 0.04, 0.24, 0.04, navy),
    block(x - 0.25, top + 0.08, 0.2, 0.035, rust),
  ].list()

  root = vec2(x + 0.16, top + 0.17)
  for k in 0..7 {
    tip = root + direction(0.45 + F32(k) * 0.37) * (0.2 + random(k) * 0.14)
    parts.push(rod(root.mix(tip, 0.35), tip, 0.028, leaf * (0.7 + random(k + 9) * 0.7)))
  }

  parts + [block(root.x, top + 0.04, 0.14, 0.18, cream, taper: -0.35)]
}

// It sleeps by the fire, and only its breath and its tail move.
fn cat(time: F32) -> List<Shape> {
  (fur, at) = (srgb(0x3b3742), vec2(1.42, plan.floor_y + 0.08))
  head = at + vec2(-0.19, 0.1)
  [
    rod(at + vec2(0.16, 0.03), at + vec2(0.38, 0.06 + sin(time * 1.7) * 0.04), 0.025, fur),
    block(at.x, at.y, 0.42, 0.2 + sin(time * 1.2) * 0.008, fur, rounding: 0.095),
    block(head.x - 0.045, head.y + 0.04, 0.08, 0.1, fur, rounding: 0, taper: 1),
    block(head.x + 0.045, head.y + 0.04, 0.08, 0.1, fur, rounding: 0, taper: 1),
    disc(head, 0.088, fur * 1.3),
    block(head.x - 0.035, head.y, 0.035, 0.008, cream, rounding: 0),
    block(head.x + 0.035, head.y, 0.035, 0.008, cream, rounding: 0),
  ]
}

fn hanging_lamp() -> List<Shape> {
  [
    block(lamp.x, lamp.y + 0.2, 0.014, ceiling_y - lamp.y - 0.3, soot),
    block(lamp.x, ceiling_y - 0.13, 0.14, 0.035, walnut),
    block(lamp.x, lamp.y + 0.03, 0.42, 0.2, leaf, taper: 0.7),
  ]
}

// What gives its own light: the bulb, and a fire that's as high as the thermostat asks.
pub fn flames(home: House, stage: Stage) -> List<Shape> {
  (hearth, blaze) = (vec2(chimney_x, stand_y + 0.13), F32(home.thermostat - 6) / 20)
  var parts = [
    puff(lamp, 0.55, srgb(0xffe2a0), 0.4 - stage.day * 0.3),
    block(lamp.x, lamp.y - 0.025, 0.11, 0.055, srgb(0xfff6d8), rounding: 0.025, taper: -0.3),
    puff(hearth + vec2(0, 0.12), 0.75, srgb(0xff8a2a), blaze * (0.35 - stage.day * 0.2)),
  ].list()

  for k in 0..9 {
    is_core = k >= 5
    across = if is_core { (F32(k) - 6.5) * 0.06 } else { (F32(k) - 2) * 0.08 }
    flicker = 0.55 + noise(vec2(F32(k) * 3.7, stage.time * 4)) * 0.6
    height = 0.06 + blaze * flicker * (if is_core { 0.24 } else { 0.44 }) * (1 - across.abs() * 2.5)
    color = if is_core { srgb(0xffd84a) } else { srgb(0xff6a1f) }
    parts.push(block(hearth.x + across, hearth.y, 0.13, height, color, rounding: 0.02, taper: 0.85))
  }

  parts
}
