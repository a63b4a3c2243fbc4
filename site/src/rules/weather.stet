// The weather, which depends on the time alone. Minute 0 is the midnight that begins Monday.
import math { tau }
import shading { mix, noise, smoothstep, vec2 }

pub const minutes_per_day = 24 * 60
pub const minutes_per_week = 7 * minutes_per_day

// Temperatures are in degrees Celsius, and `snowfall` is in centimeters a day.
pub table Forecast | label: Str    | mean: F32 | swing: F32 | cloud: F32 | snowfall: F32 {
  storm            | "Snowstorm"   | -7.0      | 1.5        | 1.0        | 24.0
  flurries         | "Flurries"    | -9.0      | 2.5        | 0.55       | 10.0
  gray             | "Overcast"    | -6.0      | 2.0        | 0.85       | 0.0
  bright           | "Bright"      | -9.0      | 5.0        | 0.15       | 0.0
  bitter           | "Bitter cold" | -17.0     | 4.0        | 0.0        | 0.0
  thaw             | "Thaw"        | 4.0       | 4.0        | 0.3        | 0.0
}

// The days that lead up to the first Monday, and leave the stain that she wakes to.
const lead_up: [Forecast; _] = [:storm, :flurries, :flurries, :bright, :flurries]
pub const first_minute = -lead_up.size * minutes_per_day

// The weeks come round in turn.
const weeks: [[Forecast; 7]; _] = [
  [:bright, :storm, :flurries, :bitter, :gray, :bright, :thaw],
  [:storm, :bitter, :bitter, :flurries, :bright, :thaw, :thaw],
  [:storm, :storm, :bright, :thaw, :bitter, :flurries, :thaw],
]

pub fn forecast_for(day: Int) -> Forecast {
  if day < 0 { return lead_up[max(lead_up.size + day, 0)] }
  weeks[day / 7 % weeks.size][day % 7]
}

pub fn day_of(minute: Int) -> Int { minute.floor_div(minutes_per_day) }

// `sun_height` runs from -1 at midnight to 1 at noon.
pub data Weather { air: F32, cloud: F32, snowfall: F32, sun_height: F32 }

pub fn at(minute: Int) -> Weather {
  hour = F32(minute.floor_mod(minutes_per_day)) / 60

  // One day's weather turns into the next's in the six hours around midnight.
  day = day_of(minute - 3 * 60)
  (today, tomorrow) = (forecast_for(day), forecast_for(day + 1))
  turn = smoothstep(18, 24, F32((minute - 3 * 60).floor_mod(minutes_per_day)) / 60)

  afternoon = ((hour - 14) / 24 * tau).cos()
  squall = 0.4 + 1.2 * noise(vec2(F32(minute.floor_mod(4 * minutes_per_week)) / 150, 0.5))
  Weather {
    air: mix(today.mean, tomorrow.mean, turn) + mix(today.swing, tomorrow.swing, turn) * afternoon,
    cloud: mix(today.cloud, tomorrow.cloud, turn),
    snowfall: mix(today.snowfall, tomorrow.snowfall, turn) * squall,
    sun_height: ((hour - 12) / 24 * tau).cos(),
  }
}

// From 0 at night or under thick cloud, to 1 at a clear noon.
pub fn Weather.sunshine(self) -> F32 { max(@sun_height, 0) * (1 - @cloud) }
