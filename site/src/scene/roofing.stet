// The roof in section: its boards and shingles, and the ice, water and snow on top of them.
import graphics as g
import shading {
  Rgb, Rgba, Vec2, abs, exp, floor, fract, noise, rgb, saturate, sin, smoothstep, sqrt, srgb,
  transparent, vec2, white,
}
import ./land { snow_shade, snow_white }
import ./paint { over }
import ./plan { eave_x, roof_y }
import ./profile { Layers, Profile }
import ./stage { Stage }

const shingle_thickness: F32 = 0.05
pub const thickness: F32 = 0.12

// Snow and ice bulge out this far past the edge.
const lip: F32 = 0.13

const boards = srgb(0xc4925c)
const slate = srgb(0x4b3f4e)
const ember = srgb(0xff7a2e)
pub const deep_ice = srgb(0x6cc3df)
pub const pale_ice = srgb(0xd2f4fb)
pub const water = srgb(0x1463d8)
pub const bright_water = srgb(0x6fc0ff)

pub fn draw(edit pass: g.RenderPass, section: Profile, stage: Stage) {
  area = paint.panel(vec2(-eave_x - 0.3, plan.ceiling_y), vec2(eave_x + 0.3, plan.ridge_y + 0.8))
  pass.draw_quads(
    area,
    :premultiplied,
    quad => quad,
    (pixel, _) => color_at(pixel.position_2d(), section, stage),
  )
}

// The roof is what the viewer has come to see, so it stays brighter than the night around it.
pub fn light(stage: Stage) -> Rgb { stage.daylight.mix(white, 0.22) }

fn color_at(at: Vec2, section: Profile, stage: Stage) -> Rgba {
  height = at.y - roof_y(at.x)
  if height < -0.3 or height > 1.2 { return transparent }

  here = section.at(at.x)
  level = section.pond_level_at(at.x)
  var color = with_snow(transparent, at, here, stage)
  color = with_pond(color, at, overlap_y(at.x, here, section), level, stage)
  color = with_ice(color, at, here, stage)
  color = with_deck(color, at, here, stage)
  with_trickle(color, at, here, level, stage)
}

// The share of its thickness that a layer keeps, as it rounds off at the edge.
fn rounding(x: F32, reach: F32, radius: F32) -> F32 {
  past = saturate((abs(x) - eave_x - reach + radius) / radius)
  sqrt(max(1 - past * past, 0))
}

fn with_snow(under: Rgba, at: Vec2, here: Layers, stage: Stage) -> Rgba {
  base = roof_y(at.x) + here.blanket - here.snow
  lumps = 0.94 + noise(vec2(at.x * 2.6, 3.5)) * 0.12
  softened_peak = exp(-abs(at.x) * 4.2) * 0.12 * smoothstep(0, 0.4, here.snow)
  top = base + here.snow * lumps * rounding(at.x, lip, 0.42) - softened_peak
  bottom = max(roof_y(at.x), base - 0.08 + smoothstep(0, lip, abs(at.x) - eave_x) * 0.06)
  outside = max(max(at.y - top, bottom - at.y), abs(at.x) - eave_x - lip)

  // Faint bands show the falls that it was built from, and the bottom is darker where it's soaked.
  below_top = top - at.y
  bands = smoothstep(0.5, 1, sin(below_top * 42 + noise(at * 3) * 4)) * 0.1
  shade = smoothstep(0.02, 0.5, below_top) * 0.7 + bands
  soaked = here.flow * exp((base - at.y) * 22) * 0.5
  color = snow_white.mix(snow_shade, shade).mix(bright_water, saturate(soaked) * 0.6)
  over(
    under,
    color * light(stage) + glitter(at, stage),
    stage.cover(outside) * smoothstep(0, 0.008, here.snow),
  )
}

fn glitter(at: Vec2, stage: Stage) -> Rgb {
  grain = noise(at * 47) * noise(at * 31 + vec2(stage.time * 0.5, 7))
  white * (smoothstep(0.72, 0.85, grain) * 0.35 * (1 - stage.cloud))
}

// How high the water may stand before it gets under the shingles. Like a pond's depth, that's
// measured from whatever the water lies on.
fn overlap_y(x: F32, here: Layers, section: Profile) -> F32 {
  roof_y(x) + here.ice + section.overlap_at(x)
}

fn with_pond(under: Rgba, at: Vec2, line_y: F32, level: F32, stage: Stage) -> Rgba {
  depth = level - at.y
  ripples = noise(vec2(at.x * 14 + stage.time * 0.6, at.y * 40 - stage.time * 0.8))
  body = water.mix(bright_water, exp(-max(depth, 0) * 26) * 0.6 + ripples * 0.12)

  overlap = at.y - line_y
  dashes = stage.line(overlap, 0.006) * smoothstep(0.014, 0.01, paint.from_nearest(at.x, 0.045))
  color = body.mix(rgb(1, 0.85, 0.3), dashes).mix(white, stage.line(depth, 0.008) * 0.7)
  over(under, color * light(stage).mix(white, 0.5), stage.cover(max(-depth, roof_y(at.x) - at.y)))
}

fn with_ice(under: Rgba, at: Vec2, here: Layers, stage: Stage) -> Rgba {
  height = at.y - roof_y(at.x)

  // At the edge the ice curls down over the end of the boards, toward the icicles.
  reach = min(here.ice * 0.9, lip * 0.85)
  curl = smoothstep(-0.02, 0.01, abs(at.x) - eave_x) * min(here.ice * 4, 0.22)
  top = (here.ice + curl) * rounding(at.x, reach, 0.2) - curl
  outside = max(max(height - top, -curl - height), abs(at.x) - eave_x - reach)

  // It froze a film at a time, so its layers follow its surface, with bubbles caught between them.
  layers = smoothstep(0.3, 1, sin(height / max(here.ice, 0.05) * 24 + noise(at * 6) * 5))
  bubbles = smoothstep(0.84, 0.9, noise(at * 55))
  frost = exp(-max(top - height, 0) * 22) * 0.55 + layers * 0.2 + bubbles * 0.4
  color = deep_ice.mix(pale_ice, saturate(frost))
  over(
    under,
    color * light(stage).mix(white, 0.2),
    stage.cover(outside) * smoothstep(0, 0.006, here.ice),
  )
}

fn with_deck(under: Rgba, at: Vec2, here: Layers, stage: Stage) -> Rgba {
  depth = roof_y(at.x) - at.y
  past_edge = abs(at.x) - eave_x

  // Each shingle slants up from under the one above it, and lies over the one below.
  course = abs(at.x) / 0.15 + depth / shingle_thickness * 1.6
  seam = smoothstep(0.16, 0.04, abs(fract(course) - 0.5))
  shingle = (slate * (0.8 + noise(vec2(floor(course + 0.5), 0.5)) * 0.9)).mix(slate * 0.2, seam)
  seeping = here.leak * (0.7 + 0.3 * sin(stage.time * 5 - depth * 90))
  grain = 0.85 + noise(vec2(at.x * 5, depth * 90)) * 0.25
  wood = (boards * grain).mix(ember, here.melt * 0.85)
  soaked = wood.mix(water * 0.6, seeping * smoothstep(0.25, 0.7, noise(vec2(at.x * 30, 0.5))))

  color =
    soaked.mix(shingle.mix(bright_water, seam * seeping), stage.cover(depth - shingle_thickness))
  outside = max(max(-depth, depth - thickness), past_edge)
  over(under, color * light(stage).mix(white, 0.3 + here.melt * 0.5), stage.cover(outside))
}

// Meltwater runs downhill in beads, over the shingles and then over the ice.
fn with_trickle(under: Rgba, at: Vec2, here: Layers, level: F32, stage: Stage) -> Rgba {
  bed = roof_y(at.x) + here.ice
  bead = smoothstep(0.2, 1, sin(abs(at.x) * 26 - stage.time * 9 + noise(vec2(at.x * 3, 1.5)) * 6))
  width = here.flow * (0.014 + bead * 0.016)
  is_in_the_open = smoothstep(-0.01, 0.01, bed - level) * smoothstep(0, -0.08, abs(at.x) - eave_x)
  amount = stage.line(at.y - bed - width / 2, width) * is_in_the_open
  over(under, water.mix(bright_water, 0.15 + bead * 0.6), amount)
}
