// The tries that she has made, and how they compare.
import ./bill { Cents }
import ./house { House }
import ./weather { minutes_per_day }
import ./winter { Day, DayNumber, Winter }

const most_kept = 5

pub data Try { number: Int, days: List<Day> }

// `current` is the number of the try that's under way, whose days are in its Winter.
pub type Tries { pub readonly kept: List<Try> = [], pub readonly current: Int = 1 }
  // The five tries before the current one are kept, or all of them, and no number is skipped.
  claim @current >= 1 and @kept.size == min(@current - 1, 5)
  claim every index in 0..@kept.size { @kept[index].number == @current - @kept.size + index }

// A try that recorded these days has ended. It's kept if it has any, and the others that are still
// kept are as they were.
pub spec fn has_ended(before: Tries, after: Tries, days: [Day]) -> Bool {
  if days.is_empty() { return after == before }
  after.current == before.current + 1
    and after.kept.last()?.days == days
    and every index in 0..after.kept.size - 1 { before.kept.has(after.kept[index]) }
}

pub fn Tries.new() -> Tries { Tries {} }

// Ends the current try, which has recorded these days.
pub fn Tries.end(edit self, days: [Day]) {
  claim has_ended(old self, self, days)

  if days.is_empty() { return }
  @kept.push(Try { number: @current, days })
  if @kept.size > most_kept { _ = @kept.remove(0) }
  @current += 1
}

// ## Comparing them

// The days of the house as it was found, if she never touches it. They take over a second to work
// out, so `before_each_day` gives the caller a chance to do other things.
pub fn doing_nothing(before_each_day: fn()) -> List<Day> {
  var season = Winter(House {})
  for day in 1..=winter.recorded_days {
    before_each_day()
    winter.run_until(edit season, day * minutes_per_day)
  }

  season.days
}

// The comparison has an entry for doing nothing, and one for each of her tries.
pub type Which = doing_nothing | kept(number: Int) | current(number: Int)
pub data Entry { key which: Which, days: List<Day> }

pub fn Tries.compared(self, untouched: [Day], so_far: [Day]) -> List<Entry> {
  [Entry { which: :doing_nothing, days: untouched }]
    + @kept.map(tried => Entry { which: :kept(tried.number), days: tried.days })
    + [Entry { which: :current(@current), days: so_far }]
}

// How an entry stood at the end of a day. It has no figures unless it got that far.
pub data Standing { which: Which, figures: Day?, is_cheapest: Bool }

pub fn standings(compared: [Entry], day: DayNumber) -> List<Standing> {
  claim result.size == compared.size
  claim every index, tried in compared {
    result[index].which == tried.which
      and if tried.days.size < day {
        result[index].figures is none and not result[index].is_cheapest
      } else {
        result[index].figures == tried.days[day - 1]
          and result[index].is_cheapest == every other in compared {
            other.days.size < day
              or other.days[day - 1].bill.total() >= tried.days[day - 1].bill.total()
          }
      }
  }

  lowest = compared.filter_map(tried => tried.total_on(day)).min()
  compared.map(tried => Standing {
    which: tried.which,
    figures: tried.days.get(day - 1),
    is_cheapest: lowest is not none and tried.total_on(day) == lowest,
  })
}

fn Entry.total_on(self, day: DayNumber) -> Cents? {
  @days.get(day - 1).map(ended => ended.bill.total())
}
