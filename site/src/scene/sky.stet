// The sky, with its sun, moon, stars and clouds, and the northern lights on the coldest nights.
import shading { Rgb, Vec2, black, exp, floor, noise, random, rgb, sin, smoothstep, vec2 }
import ./stage { Stage }

pub fn color_at(at: Vec2, stage: Stage) -> Rgb {
  clear = stage.horizon.mix(stage.zenith, smoothstep(0.6, 6.8, at.y))
  night = (1 - stage.day) * (1 - stage.cloud * 0.85)
  lights = sun(at, stage) + (moon(at, stage) + stars(at, stage) + aurora(at, stage)) * night
  with_clouds(clear + lights, at, stage)
}

fn sun(at: Vec2, stage: Stage) -> Rgb {
  distance = (at - stage.sun).length()
  glow = smoothstep(0.3, 0.26, distance) + exp(-distance * 1.3) * 0.45
  rgb(1, 0.85, 0.55).mix(rgb(1, 0.45, 0.15), stage.dusk) * (glow * (1 - stage.cloud * stage.cloud))
}

// The moon is across the sky from the sun.
fn moon(at: Vec2, stage: Stage) -> Rgb {
  from_center = at - (vec2(0, 3.2) - stage.sun)
  disc = stage.cover(from_center.length() - 0.24)
  shadow = smoothstep(0.24, 0.2, (from_center - vec2(0.11, 0.05)).length())
  rgb(0.9, 0.92, 1) * (disc * (1 - shadow * 0.96) + exp(-from_center.length() * 2) * 0.06)
}

// There's one star somewhere in each square of a grid.
fn stars(at: Vec2, stage: Stage) -> Rgb {
  square = (at * 3).map(floor)
  seed = (square.x * 3 + square.y * 921).to_int_clamped(-1_000_000, 1_000_000)
  star = (square + vec2(random(seed), random(seed + 1)) * 0.8 + 0.1) / 3
  size = random(seed + 2)
  twinkle = 0.7 + 0.3 * sin(stage.time * 2 + size * 90)
  rgb(0.8, 0.85, 1) * (smoothstep(0.008 + size * 0.014, 0, (at - star).length()) * size * twinkle)
}

fn aurora(at: Vec2, stage: Stage) -> Rgb {
  if stage.frost == 0 { return black }
  hem = 3.3 + noise(vec2(at.x * 0.3 + stage.time * 0.06, stage.time * 0.05)) * 2.2
  above = at.y - hem
  rays = 0.35 + noise(vec2(at.x * 4 + above * 0.6, stage.time * 0.4)) * 0.65
  curtain = smoothstep(-0.2, 0.1, above) * exp(-max(above, 0) * 1.3) * rays
  rgb(0.03, 0.5, 0.24).mix(rgb(0.3, 0.1, 0.5), smoothstep(0.2, 1.7, above))
    * (curtain * stage.frost)
}

fn with_clouds(behind: Rgb, at: Vec2, stage: Stage) -> Rgb {
  drifted = vec2(at.x * 0.28 - stage.time * 0.03, at.y * 0.95)
  billows = noise(drifted) * 0.6 + noise(drifted * 2.3) * 0.27 + noise(drifted * 5.7) * 0.13
  thickness = smoothstep(0, 0.3, billows - 0.66 + stage.cloud * 0.36) * smoothstep(1.6, 3.6, at.y)
  lit = stage.horizon.mix(stage.daylight, 0.25 + stage.day * 0.4 - stage.cloud * 0.25)
    * (1 - stage.cloud * stage.cloud * 0.5)
  behind.mix(lit, thickness * 0.7)
}
