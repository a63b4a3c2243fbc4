// What every shader needs to know about the moment: the time, the light and the size of a pixel.
import math { tau }
import shading { Rgb, Vec2, rgb, saturate, smoothstep, srgb, vec2 }
import ../rules/weather { Weather, minutes_per_day }

// `time` is in seconds, and stops while the winter is paused. `air` is in degrees.
// `day`, `dusk`, `cloud`, `frost` and `snowing` run from 0 to 1.
pub data Stage {
  time: F32,
  pixel: F32,
  air: F32,
  day: F32,
  dusk: F32,
  cloud: F32,
  frost: F32,
  snowing: F32,
  sun: Vec2,
  zenith: Rgb,
  horizon: Rgb,
  daylight: Rgb,
}

// The colors at the top of the sky and at the bottom, and the light that falls on the snow.
data Palette { zenith: Rgb, horizon: Rgb, light: Rgb }

const noon = Palette { zenith: srgb(0x3f86d6), horizon: srgb(0xc4e2f5), light: rgb(1, 0.99, 0.97) }

const overcast = Palette {
  zenith: srgb(0x566a8f),
  horizon: srgb(0xa5b5cf),
  light: rgb(0.86, 0.9, 0.97),
}

const sunset = Palette {
  zenith: srgb(0x4a5599),
  horizon: srgb(0xffb183),
  light: rgb(0.95, 0.68, 0.66),
}

const midnight = Palette {
  zenith: srgb(0x080f2c),
  horizon: srgb(0x27406f),
  light: rgb(0.27, 0.37, 0.66),
}

fn Palette.mix(self, other: Palette, t: F32) -> Palette {
  Palette {
    zenith: @zenith.mix(other.zenith, t),
    horizon: @horizon.mix(other.horizon, t),
    light: @light.mix(other.light, t),
  }
}

// `minute_of_day` may have a fraction, so that the sun glides.
pub fn Stage.new(sky: Weather, minute_of_day: F32, time: F32, pixel: F32) -> Stage {
  day = smoothstep(-0.35, 0.2, sky.sun_height)
  dusk = smoothstep(0.42, 0, sky.sun_height.abs()) * (1 - sky.cloud * sky.cloud)
  colors = midnight.mix(noon.mix(overcast, sky.cloud * sky.cloud), day).mix(sunset, dusk * 0.85)
  angle = minute_of_day / F32(minutes_per_day) * tau
  Stage {
    time,
    pixel,
    air: sky.air,
    day,
    dusk,
    cloud: sky.cloud,
    frost: smoothstep(-11, -17, sky.air),
    snowing: saturate(sky.snowfall / 28),
    sun: vec2(angle.sin() * 6.2, 1.6 - angle.cos() * 4.4),
    zenith: colors.zenith,
    horizon: colors.horizon,
    daylight: colors.light,
  }
}

// How much of a pixel a shape covers, given how far outside the shape the pixel is.
pub fn Stage.cover(self, distance: F32) -> F32 { saturate(0.5 - distance / @pixel) }

// How much of a pixel a line covers, given how far the pixel is from the middle of it.
pub fn Stage.line(self, distance: F32, width: F32) -> F32 {
  drawn = max(width, @pixel)
  @cover(distance.abs() - drawn / 2) * width / drawn
}
