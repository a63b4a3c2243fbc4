// Where the comparison's lines go. Places are in percents of the chart, from its top left.
import ./rules/tries { Entry }
import ./rules/winter { Day, recorded_days }

pub table Unit | label: Str | axis: Str {
  dollars      | "Dollars"  | "Total bill, in dollars"
  liters       | "Liters"   | "Leaked, in liters"
}

fn value_of(ended: Day, unit: Unit) -> F64 {
  match unit {
    :dollars => F64(ended.bill.total()) / 100.0
    :liters => F64(ended.leaked) / 1e6
  }
}

// The upright axis runs from 0 to `top`, with a tick at each step.
pub data Axis { unit: Unit, step: Int, top: Int }

const most_steps = 5

// It fits her own tries, since doing nothing would squash them. Until one has a day, it fits that.
pub fn Axis.new(compared: [Entry], unit: Unit) -> Axis {
  own = compared.filter(tried => tried.which is not :doing_nothing and not tried.days.is_empty())
  fitted = if own.is_empty() { compared } else { own[..] }
  values = fitted.flat_map(tried => tried.days.map(ended => value_of(ended, unit)))
  highest = (values.max() else 0.0).ceil().to_int() else panic("the figures are whole numbers")
  step = round_step(highest.ceil_div(most_steps))
  Axis { unit, step, top: max(highest.ceil_div(step), 1) * step }
}

// The least of 1, 2, 5, 10, 20, 50 and so on that's no less than `least`.
fn round_step(least: Int) -> Int {
  var power = 1
  while 5 * power < least { power *= 10 }
  if least <= power { power } else if least <= 2 * power { 2 * power } else { 5 * power }
}

pub fn Axis.ticks(self) -> List<Int> { List.filled_by(@top / @step + 1, index => index * @step) }

pub fn Axis.down(self, value: F64) -> F64 { 100.0 - 100.0 * value / F64(@top) }

pub fn across(day: Int) -> F64 { 100.0 * F64(day - 1) / F64(recorded_days - 1) }

// A line has a point for each recorded day that's within the axis. If it goes higher, `exit` is how
// far across it leaves through the top. It never comes back, since no bill or leak goes down.
pub data Course { points: List<(F64, F64)>, exit: F64? = none }

pub fn Axis.course(self, tried: Entry) -> Course {
  var points = List<(F64, F64)>()
  for index, ended in tried.days {
    (x, y) = (across(index + 1), @down(value_of(ended, @unit)))
    if y < 0.0 {
      (last_x, last_y) = points.last() else return Course { points, exit: x }
      return Course { points, exit: last_x + (x - last_x) * last_y / (last_y - y) }
    }

    points.push((x, y))
  }

  Course { points }
}
