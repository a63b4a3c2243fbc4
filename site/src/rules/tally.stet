// The account of both sides of the roof, in whole kilograms that add up.
import ./slope { Slope }

const kilogram = 1_000_000

// `water` is whatever is liquid on the roof, on the icicles or in the house.
pub data Tally { snow: Int, ice: Int, water: Int, runoff: Int, fallen: Int }

// It rounds the running totals down, and not each part, so that no kilogram goes missing.
pub fn Tally.new(west: Slope, east: Slope) -> Tally {
  claim result.snow + result.ice + result.water + result.runoff == result.fallen
  claim result.fallen == (west.fallen + east.fallen) / kilogram
  claim is_near(result.snow, slope.snow_in(west.places) + slope.snow_in(east.places))
  claim is_near(result.ice, slope.ice_in(west.places) + slope.ice_in(east.places))
  claim is_near(
    result.water,
    slope.water_in(west.places) + slope.water_in(east.places) + west.leaked + east.leaked,
  )
  claim is_near(result.runoff, west.runoff + east.runoff)

  snow = west.snow() + east.snow()
  solid = snow + west.ice() + east.ice()
  kept = solid + west.water() + east.water() + west.leaked + east.leaked
  all = kept + west.runoff + east.runoff
  Tally {
    snow: snow / kilogram,
    ice: solid / kilogram - snow / kilogram,
    water: kept / kilogram - solid / kilogram,
    runoff: all / kilogram - kept / kilogram,
    fallen: (west.fallen + east.fallen) / kilogram,
  }
}

spec fn is_near(kilograms: Int, mass: Int) -> Bool {
  -kilogram < kilograms * kilogram - mass < kilogram
}
