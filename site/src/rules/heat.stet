// How much heat reaches the snow on a patch of roof. These are estimates, which a Slope then turns
// into exact amounts of melting and freezing.
import ./attic { deck_conductance }
import ./parcel { Heat, Mass, Parcel }
import ./slope { millimeter }
import ./weather { Weather }

// Settled snow is three times as deep as its water.
pub const snow_bulk = 3

const surface_conductance: F32 = 34
const thaw_conductance: F32 = 60

// These are for a layer a meter thick.
const snow_conductance: F32 = 0.45
const ice_conductance: F32 = 9

// A running film only wets a few channels, so most of it gets past each cold patch. The channels
// narrow as the ice thickens, and more of the water then reaches the icicles.
const film_share = 9
const channel_depth = 12 * millimeter
const last_dampness = 100

// How deep this much water or ice lies on a patch, in meters.
pub fn depth(mass: Int) -> F32 { F32(mass) / F32(1000 * millimeter) }

pub fn snow_depth(mass: Mass) -> F32 { depth(mass) * snow_bulk }

// What so many watts per square meter bring to a patch in a minute. A negative flow brings nothing.
pub fn in_a_minute(watts: F32) -> Heat { (watts * 6000).to_int_clamped(0, 1_000_000_000) }

// The temperature that the air seems to have, to a surface that the sun is on.
pub fn felt_air(sky: Weather) -> F32 { sky.air + 7 * sky.sunshine() }

// The heat that a thaw or the sun gives to the top of the snow.
pub fn from_sky(sky: Weather) -> Heat { in_a_minute(thaw_conductance * felt_air(sky)) }

// Snow is a blanket, which is why deep snow melts from below on a night when thin snow doesn't.
fn conductance_above(cover: Parcel) -> F32 {
  1 / (1 / surface_conductance + snow_depth(cover.snow) / snow_conductance)
}

// The watts per square meter that reach the underside of the snow while it's at the melting point.
// They're negative if more escapes than arrives. `under` is the temperature below the roof.
pub fn balance(cover: Parcel, under: F32, sky: Weather) -> F32 {
  // The overhang is out in the wind, but its own ice shields the water that runs over it.
  below = if under > 0 {
    deck_conductance
  } else {
    1 / (1 / surface_conductance + depth(cover.ice) / ice_conductance)
  }

  below * under + conductance_above(cover) * min(felt_air(sky), 0)
}

// The most heat that a patch's water can lose in a minute, however cold it is.
pub fn most_lost(cover: Parcel) -> Heat {
  (cover.water / (film_share + cover.ice / channel_depth) + last_dampness) * parcel.melting_heat
}

// The temperature of the roof itself, which can't rise above freezing while it's covered.
pub fn deck_temperature(cover: Parcel, under: F32, sky: Weather) -> F32 {
  above = conductance_above(cover)
  free = (deck_conductance * under + above * felt_air(sky)) / (deck_conductance + above)
  if cover.snow + cover.ice > 0 { min(free, 0) } else { free }
}
