// The world's numbers, put into words.
import ./rules/bill { Cents }
import ./rules/parcel { Mass }
import ./rules/tries { Which }
import ./rules/weather { minutes_per_day }

const day_names: [Str; 7] = [
  "Monday", "Tuesday", "Wednesday", "Thursday", "Friday", "Saturday", "Sunday",
]

pub fn day_name(day: Int) -> Str { day_names[day.floor_mod(7)] }

// It's shown to ten minutes, since single ones go by too quickly to read.
pub fn clock(minute: Int) -> Text {
  of_day = minute.floor_mod(minutes_per_day)
  "{day_name(weather.day_of(minute))} {(of_day / 60).zero_pad(2)}:{of_day % 60 / 10}0"
}

pub fn degrees(temperature: F32) -> Text {
  whole = temperature.round().to_int_clamped(-99, 99)
  if whole < 0 { "−{-whole}°" } else { "{whole}°" }
}

// Even a trace is shown as something, so that only a dry house reads as dry.
pub fn liters(water: Mass) -> Text {
  tenths = water.ceil_div(100_000)
  "{(tenths / 10).with_commas()}.{tenths % 10} L"
}

pub fn dollars(amount: Cents) -> Text {
  "${(amount / 100).with_commas()}.{(amount % 100).zero_pad(2)}"
}

pub fn watts(power: F32) -> Text { "{(power / 10).round().to_int_clamped(0, 9999) * 10} W" }

pub fn centimeters(meters: F32) -> Text { "{(meters * 100).to_fixed(1)} cm" }

pub fn try_name(which: Which) -> Text {
  match which {
    :doing_nothing => "Doing nothing"
    :kept(number) => "Try {number}"
    :current(number) => "Try {number} (current)"
  }
}
