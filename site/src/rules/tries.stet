// The tries that she has made, and how they compare.
import ./bill { Cents }
import ./winter { Day, DayNumber }

const most_kept = 5

pub data Try { number: Int, days: List<Day> }

// `current` is the number of the try that's under way, whose days are in its Winter.
pub type Tries { pub readonly kept: List<Try> = [], pub readonly current: Int = 1 }
  // The five tries before the current one are kept, or all of them, and no number is skipped.
  claim @current >= 1 and @kept.size == min(@current - 1, 5)
  claim every index in 0..@kept.size { @kept[index].number == @current - @kept.size + index }

// A try that recorded these days has ended. It's kept if it has any, and the others that are still
// kept are as they were.
pub spec fn has_ended(before: Tries, after: Tries, days: [Day]) -> Bool {
  if days.is_empty() { return after == before }
  after.current == before.current + 1
    and after.kept.last()?.days == days
    and every index in 0..after.kept.size - 1 { before.kept.has(after.kept[index]) }
}

pub fn Tries.new() -> Tries { Tries {} }

// Ends the current try, which has recorded these days.
pub fn Tries.end(edit self, days: [Day]) {
  claim has_ended(old self, self, days)

  if days.is_empty() { return }
  @kept.push(Try { number: @current, days })
  if @kept.size > most_kept { _ = @kept.remove(0) }
  @current += 1
}

// "Doing nothing" stands beside her tries as number 0.
pub fn Tries.compared(self, untouched: [Day], so_far: [Day]) -> List<Try> {
  [Try { number: 0, days: untouched }] + @kept + [Try { number: @current, days: so_far }]
}

// How a try stood at the end of a day. It has no figures unless it got that far.
pub data Standing { number: Int, figures: Day?, is_cheapest: Bool }

pub fn standings(compared: [Try], day: DayNumber) -> List<Standing> {
  claim result.size == compared.size
  claim every index, tried in compared {
    result[index].number == tried.number
      and if tried.days.size < day {
        result[index].figures is none and not result[index].is_cheapest
      } else {
        result[index].figures == tried.days[day - 1]
          and result[index].is_cheapest == every other in compared {
            other.days.size < day
              or other.days[day - 1].bill.total() >= tried.days[day - 1].bill.total()
          }
      }
  }

  lowest = compared.filter_map(tried => tried.total_on(day)).min()
  compared.map(tried => Standing {
    number: tried.number,
    figures: tried.days.get(day - 1),
    is_cheapest: lowest is not none and tried.total_on(day) == lowest,
  })
}

fn Try.total_on(self, day: DayNumber) -> Cents? {
  @days.get(day - 1).map(ended => ended.bill.total())
}
