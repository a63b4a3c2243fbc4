// Figures that tests work out for themselves, to set beside the program's own.
import ../rules/bill { Bill, Cents, Line }
import ../rules/parcel { Mass }
import ../rules/weather

// To the nearest hundredth, where the page rounds up to a tenth.
pub fn in_liters(water: Mass) -> Text { (F64(water) / 1e6).to_fixed(2) }

pub fn amounts_of(owed: Bill) -> List<Cents> { Line.all.map(line => owed.amount(line)) }

// The kilograms of snow that the weather has brought before a minute. The roof is 9.2 m across and
// a meter thick, and a cubic meter of snow weighs a third of a tonne.
pub fn snow_brought(minute: Int) -> F64 {
  var centimeters = 0.0
  for past in weather.first_minute..minute {
    centimeters += F64(weather.at(past).snowfall) / 1440.0
  }

  centimeters / 100.0 * 9.2 * 1000.0 / 3.0
}
