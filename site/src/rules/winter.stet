// The whole simulation: a house, its attic and its roof, going through the weather by minutes.
import ./attic { Attic, column_count }
import ./bill { Bill, Meter }
import ./house { Bay, House, Thermostat, Vent }
import ./icicles { Fall }
import ./laws
import ./parcel { Mass }
import ./roof { Roof, Side }
import ./slope { Icicle, Patch, overhang_patches, patch_count }
import ./tally { Tally }
import ./weather { Weather, minutes_per_day }

pub const recorded_days = 21
pub type DayNumber = Int where 1 <= it <= recorded_days

// How things stood at the midnight that ended a day.
pub data Day { home: House, leaked: Mass, bill: Bill }

// The house can only be changed through these methods, so that the meter misses nothing.
pub type Winter {
  pub readonly home: House,
  pub readonly meter: Meter,
  pub readonly minute: Int = weather.first_minute,
  pub readonly loft: Attic = Attic(),
  pub readonly roofs: [Roof; 2] = [Roof(:west), Roof(:east)],
  pub readonly days: List<Day> = [],
}
  claim @roofs[0].side == :west and @roofs[1].side == :east
  // Each side has counted all the snow that the weather has ever brought, and no more.
  claim @minute >= weather.first_minute
  claim every half in @roofs { half.account.fallen == patch_count * snow_before(@minute) }
  // Nothing falls, melts, freezes or leaks except in a minute's step.
  claim every method except [step] {
    @minute == old @minute and are_only_cleared(old @roofs, @roofs)
  }
  // The meter has the most that each bay has held, and each vent that has been open.
  claim bill.has_noted(@meter, @meter, @home)
  claim every method { bill.has_noted(old @meter, @meter, @home) }
  // Only her rake is charged for, and only time costs heat.
  claim every method except [rake] { @meter.raked == old @meter.raked }
  claim every method except [step] { @meter.heat_lost == old @meter.heat_lost }
  // There's a day for each of the first 21 midnights that has come, and only time adds one.
  claim @days.size == min(max(@minute, 0) / 1440, 21)
  claim every method except [step] { @days == old @days }

// The snow that the weather has brought to each patch, since the winter began.
spec fn snow_before(minute: Int) -> Int {
  range_list(weather.first_minute, minute).sum(past => roof.snow_per_patch(weather.at(past)))
}

// The laws for one side, said of the whole winter.

spec fn are_only_cleared(before: [Roof; 2], after: [Roof; 2]) -> Bool {
  every half in 0..2 {
    laws.is_only_cleared(before[half].account, after[half].account)
  }
}

pub spec fn is_same_minute(before: Winter, after: Winter) -> Bool {
  after.minute == before.minute
    and are_only_cleared(before.roofs, after.roofs)
    and bill.runs_on(before.meter, after.meter)
    and after.days == before.days
}

// Nothing has been taken off the meter, and each day that was recorded is still as it was.
spec fn keeps_its_records(before: Winter, after: Winter) -> Bool {
  bill.runs_on(before.meter, after.meter)
    and after.days.size >= before.days.size
    and every index in 0..before.days.size { after.days[index] == before.days[index] }
}

pub spec fn carries_on(before: Winter, after: Winter) -> Bool {
  after.minute >= before.minute and keeps_its_records(before, after) and every half in 0..2 {
    laws.carries_on(before.roofs[half].account, after.roofs[half].account)
  }
}

pub spec fn is_a_minute_on(before: Winter, after: Winter) -> Bool {
  after.minute == before.minute + 1 and keeps_its_records(before, after) and every half in 0..2 {
    (was, now) = (before.roofs[half], after.roofs[half])
    laws.is_a_minute_on(was.account, now.account, roof.snow_per_patch(before.sky()), now.leaking)
  }
}

// The winter at its very first minute, with a bare roof.
pub fn before_the_storm(home: House) -> Winter { Winter { home, meter: Meter(home) } }

const waking_minute = 8 * 60

// Monday morning, after this house has stood through the weekend's storm.
pub fn Winter.new(home: House) -> Winter {
  claim result.minute == 8 * 60 and result.home == home
  claim result.meter == Meter(home) and result.days.is_empty()
  claim every half in result.roofs { not half.account.is_cracked.has(true) }

  var winter = before_the_storm(home)
  run_until(edit winter, waking_minute)
  winter
}

pub fn Winter.sky(self) -> Weather { weather.at(@minute) }

pub fn Winter.roof(self, side: Side) -> read Roof {
  claim result.side == side

  @roofs[Int(side)]
}

pub fn Winter.tally(self) -> Tally {
  claim result.fallen == 2 * patch_count * snow_before(@minute) / 1_000_000
  claim result == Tally(@roofs[0].account, @roofs[1].account)

  Tally(@roof(:west).account, @roof(:east).account)
}

pub fn Winter.leaked(self) -> Mass {
  claim result == @roofs.sum(half => half.account.leaked)

  @roof(:west).account.leaked + @roof(:east).account.leaked
}

// The watts that rise through the whole ceiling, of which each column has a tenth of a square
// meter.
pub fn Winter.heat_loss(self) -> F32 {
  List.filled_by(column_count, column => @loft.heat_loss(@home, column)).sum() / 10
}

pub fn Winter.bill(self) -> Bill {
  spec cracks = @roofs.sum(half => half.account.is_cracked.count(is_cracked => is_cracked))
  claim result.is_for(@meter, cracks, @roofs.sum(half => half.account.leaked))

  standing(@home, @meter, @roofs).bill
}

fn standing(home: House, used: Meter, roofs: [Roof; 2]) -> Day {
  leaked = roofs[0].account.leaked + roofs[1].account.leaked
  Day { home, leaked, bill: Bill(used, roofs[0].crack_count() + roofs[1].crack_count(), leaked) }
}

// A World's winter carries on until a replay, so within a try no line of the bill ever goes down.
pub proof fn refunds_nothing(before: Winter, after: Winter) {
  claim if carries_on(before, after) {
    every line: bill.Line { after.bill().amount(line) >= before.bill().amount(line) }
  }

  if not carries_on(before, after) { return }
  prove after.roofs[0].crack_count() >= before.roofs[0].crack_count()
  prove after.roofs[1].crack_count() >= before.roofs[1].crack_count()
  prove after.bill().insulation >= before.bill().insulation
  prove after.bill().vents >= before.bill().vents
  prove after.bill().shingles >= before.bill().shingles
}

pub fn Winter.lay_insulation(edit self, bay: Bay) {
  @home.lay_insulation(bay)
  @meter.note_house(@home)
}

pub fn Winter.lift_insulation(edit self, bay: Bay) { @home.lift_insulation(bay) }

pub fn Winter.toggle(edit self, vent: Vent) {
  @home.toggle(vent)
  @meter.note_house(@home)
}

pub fn Winter.set_thermostat(edit self, setting: Thermostat) { @home.thermostat = setting }

// Changes the whole house at once. What was taken out stays on the meter.
pub fn Winter.refit(edit self, home: House) {
  @home = home
  @meter.note_house(home)
}

pub fn Winter.rake(edit self, side: Side, patch: Patch) -> Mass {
  claim @meter.raked == old @meter.raked + result
  claim result
    == old @roof(side).account.places[patch].snow - @roof(side).account.places[patch].snow

  raked = @roofs[Int(side)].rake(patch)
  @meter.add_raked(raked)
  raked
}

// No snow is left on the first `count` patches of either side, and the roof's ice is as it was.
pub spec fn is_raked_below(before: Winter, after: Winter, count: Int) -> Bool {
  every half in 0..2 {
    every patch in 0..patch_count {
      (was, now) =
        (before.roofs[half].account.places[patch], after.roofs[half].account.places[patch])
      now.ice == was.ice and (patch >= count or now.snow == 0)
    }
  }
}

pub fn rake_roof(edit season: Winter) {
  claim is_same_minute(old season, season) and season.home == old season.home
  claim is_raked_below(old season, season, patch_count)

  for patch in 0..patch_count {
    invariant is_same_minute(old season, season) and season.home == old season.home
    invariant is_raked_below(old season, season, patch)

    _ = season.rake(:west, patch)
    _ = season.rake(:east, patch)
  }
}

pub fn Winter.chip(edit self, side: Side, patch: Patch) -> Mass { @roofs[Int(side)].chip(patch) }

pub fn Winter.snap(edit self, side: Side, icicle: Icicle) -> Fall { @roofs[Int(side)].snap(icicle) }

pub fn Winter.step(edit self) {
  claim is_a_minute_on(old self, self)
  claim @home == old @home
  claim if @minute <= 8 * 60 { @meter == old @meter }

  // A day is recorded as things stand at its midnight.
  claim if @days.size > old @days.size {
    @minute == @days.size * 1440
      and @days.last() == Day { home: @home, leaked: @leaked(), bill: @bill() }
  }

  sky = @sky()
  @loft.step(@home, sky.air, @deck())
  for edit half in @roofs { half.step(sky, @loft) }
  if @minute >= waking_minute { @meter.add_heat(@loft.heat_risen(@home)) }
  @minute += 1
  if @minute % minutes_per_day == 0 and 1 <= @minute / minutes_per_day <= recorded_days {
    @days.push(standing(@home, @meter, @roofs))
  }
}

// Nothing has happened but minutes, so the winter is the same however quickly they went by.
pub spec fn has_only_waited(before: Winter, after: Winter) -> Bool {
  identical(after, waited(before, after.minute - before.minute))
}

spec fn waited(before: Winter, minutes: Int) -> Winter {
  if minutes <= 0 { before } else { a_minute_after(waited(before, minutes - 1)) }
}

// Only `waited` calls this, since a spec function can't call a method that edits.
fn a_minute_after(before: Winter) -> Winter {
  var later = copy before
  later.step()
  later
}

pub fn run_until(edit season: Winter, minute: Int) {
  claim season.minute == max(old season.minute, minute) and season.home == old season.home
  claim carries_on(old season, season) and has_only_waited(old season, season)

  while season.minute < minute { season.step() }
}

// The temperature of the roof above each column of the attic.
fn Winter.deck(self) -> [F32; column_count] {
  var deck: [F32; column_count] = [0.0; column_count]
  for half in @roofs {
    for patch in overhang_patches..patch_count {
      deck[roof.column_under(half.side, patch)] = half.deck[patch]
    }
  }

  deck
}
