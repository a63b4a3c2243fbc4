// The hills, the woods and the snowy yard.
import shading {
  Rgb, Vec2, abs, exp, floor, fract, mix, noise, random, rgb, smoothstep, srgb, vec2,
}
import ./paint
import ./plan
import ./sky
import ./stage { Stage }

pub const snow_white = srgb(0xf7fafe)
pub const snow_shade = srgb(0xb4cbec)
const forest = srgb(0x1f4877)
const needles = srgb(0x1f4a4d)

// Everything that's behind the house, from far to near.
pub fn color_at(at: Vec2, stage: Stage) -> Rgb {
  var color = sky.color_at(at, stage)
  if at.y > 4 { return color }
  color = with_hill(color, at, 4, 0.55, stage)
  color = with_hill(color, at, 3.2, 0.25, stage)
  color = with_woods(color, at, Woods { ground: 0.95, height: 0.6, haze: 0.6 }, stage)
  color = with_woods(color, at, Woods { ground: 0.5, height: 1.25, haze: 0.32 }, stage)
  color = with_tall_trees(color, at, stage)
  color.mix(yard(at, stage), stage.cover(at.y - yard_y(at.x)))
}

// Distant things fade into the horizon, and more so while it's snowing.
fn seen_through(color: Rgb, haze: F32, stage: Stage) -> Rgb {
  (color * stage.daylight).mix(stage.horizon, haze * mix(haze, 1, stage.snowing))
}

// The valley's sides are dark with forest, which gives the icicles something to stand out against.
fn with_hill(behind: Rgb, at: Vec2, height: F32, haze: F32, stage: Stage) -> Rgb {
  treetops = paint.from_nearest(at.x, 0.09) * 2.2 * noise(vec2(at.x * 9, height))
  swell = noise(vec2(at.x * 0.45, height * 3)) * 0.7 + smoothstep(5.5, 1, abs(at.x))
  below_ridge = height - swell - treetops - at.y
  trees = forest * (0.85 + noise(vec2(at.x * 24, at.y * 10)) * 0.3)
  mist = haze + smoothstep(0.2, 2.4, below_ridge) * 0.3
  behind.mix(seen_through(trees, mist, stage), stage.cover(-below_ridge))
}

data Woods { ground: F32, height: F32, haze: F32 }

// A row of firs on a snowy rise, with one tree in most slots along it.
fn with_woods(behind: Rgb, at: Vec2, woods: Woods, stage: Stage) -> Rgb {
  spacing = woods.height * 0.48
  slot = floor(at.x / spacing)
  chance = random((slot + woods.ground * 1000).to_int_clamped(-1_000_000, 1_000_000))
  ground = woods.ground + (noise(vec2(at.x * 0.4, woods.ground * 9)) - 0.5) * 0.45
  from_trunk = vec2(at.x - (slot + 0.5) * spacing, at.y - ground + 0.04)
  wooded = if chance < 0.2 {
    behind
  } else {
    with_fir(behind, from_trunk, woods.height * (0.4 + chance * 0.6), woods.haze, stage)
  }

  field = snow_white.mix(snow_shade, smoothstep(0, 0.5, ground - at.y) * 0.7)
  wooded.mix(seen_through(field, woods.haze * 0.6, stage), stage.cover(at.y - ground))
}

fn with_tall_trees(behind: Rgb, at: Vec2, stage: Stage) -> Rgb {
  west = with_fir(behind, at - vec2(-6.5, 0.1), 3.6, 0.06, stage)
  east = with_fir(west, at - vec2(7.3, 0.1), 3.8, 0.1, stage)
  with_fir(east, at - vec2(6.2, 0.05), 2.5, 0.04, stage)
}

// A fir is a stack of tiers, each with snow on its upper part. `at` is measured from its foot.
fn with_fir(behind: Rgb, at: Vec2, height: F32, haze: F32, stage: Stage) -> Rgb {
  from_top = 1 - at.y / height
  if from_top < 0 or abs(at.x) > height * 0.3 { return behind }
  scallops = abs((at.x / height * 38).sin()) * 0.16
  tier = fract(from_top * 6 - abs(at.x) / height * 2.2 - scallops + 0.99)
  half_width = height * from_top * (0.14 + tier * 0.1)
  snowy = smoothstep(0.56, 0.5, tier + scallops) * smoothstep(0.08, 0.16, tier)
  color = (needles * (0.6 + tier * 0.6)).mix(
    snow_white.mix(snow_shade, smoothstep(-0.1, 0.1, at.x / height)),
    snowy,
  )
  behind.mix(seen_through(color, haze, stage), stage.cover(abs(at.x) - half_width))
}

// The height of the snow in the yard, which is only scenery.
fn yard_y(x: F32) -> F32 { 0.1 + noise(vec2(x * 0.55, 2.5)) * 0.14 }

fn yard(at: Vec2, stage: Stage) -> Rgb {
  drifts = noise(vec2(at.x * 0.5, at.y * 4 + noise(at * 0.7) * 2))
  snow_white.mix(snow_shade, smoothstep(0.35, 0.9, drifts) * 0.45) * yard_light(at, stage)
}

// After dark, the lamplight spills out of the open side of the house.
pub fn yard_light(at: Vec2, stage: Stage) -> Rgb {
  spill = smoothstep(1.2, -1.2, abs(at.x) - plan.wall_x + at.y) * exp(min(at.y, 0) * 1.6)
  stage.daylight + rgb(0.5, 0.27, 0) * (spill * (1 - stage.day))
}
