// A second count of where each stain's water was melted. Origins keeps shares on the roof, which
// it stirs together. This keeps the milligrams from each source, and sees only what a Roof says has
// moved.
import ../helpers/winters { bare_in_the_middle }
import ./heat
import ./house { House }
import ./roof { Roof, Side }
import ./stains { Stain }
import ./weather { Weather, minutes_per_day }
import ./winter { Winter }

// There's one for each of the twelve bays, and then one for the weather.
type Dyes = [F64; 13]
const undyed: Dyes = [0.0; 13]

// `indoors` has what has come through each patch. The last three say how much backed up, froze
// again and thawed, to show that those were tried.
data Count {
  on_roof: [Dyes; 46] = [undyed; 46],
  indoors: [Dyes; 46] = [undyed; 46],
  backed_up: Int = 0,
  refrozen: Int = 0,
  thawed: Int = 0,
}

// The walls are a meter in from the edges, and a bay is 60 cm wide.
fn source_under(side: Side, patch: Int) -> Int {
  from_wall = 10 * patch + 5 - 100
  if from_wall < 0 { return 12 }
  if side is :west { from_wall / 60 } else { 11 - from_wall / 60 }
}

// Takes some well-mixed water out, and returns it.
fn scoop(edit water: Dyes, mass: Int) -> Dyes {
  if mass == 0 { return undyed }
  part = F64(mass) / water.sum()
  var taken = undyed
  for source in 0..13 {
    taken[source] = water[source] * part
    water[source] -= taken[source]
  }

  taken
}

fn add(edit water: Dyes, more: Dyes) {
  for source in 0..13 { water[source] += more[source] }
}

fn Count.follow(edit self, was: Roof, now: Roof, sky: Weather) {
  for patch in 0..46 {
    (before, after) = (was.account.places[patch], now.account.places[patch])
    snow = min(before.snow + roof.snow_per_patch(sky), 44_000_000 / 3)
    solid = snow + before.ice - now.melting[patch]
    thawed = min(solid, heat.from_sky(sky) / 334)
    @on_roof[patch][source_under(now.side, patch)] += F64(now.melting[patch])
    @on_roof[patch][12] += F64(thawed)

    // Whatever else has gone from a patch froze there, or went over the edge.
    ran_in = (now.running.get(patch + 1) else 0) - now.running[patch]
    gone = before.water + now.melting[patch] + thawed + ran_in - now.leaking[patch] - after.water
    frozen = after.snow + after.ice - (solid - thawed)
    expect frozen >= 0 and (gone == frozen or (patch == 0 and gone > frozen))
    _ = scoop(edit @on_roof[patch], gone)
    @thawed += thawed
    @refrozen += frozen
  }

  for patch in 1..46 {
    ran = now.running[patch]
    (from, to) = if ran > 0 { (patch, patch - 1) } else { (patch - 1, patch) }
    moved = scoop(edit @on_roof[from], ran.abs())
    add(edit @on_roof[to], moved)
    @backed_up += max(-ran, 0)
  }

  for patch, leak in now.leaking { add(edit @indoors[patch], scoop(edit @on_roof[patch], leak)) }
}

// The page shows whole percents.
const tolerance = 0.0001

fn Count.compare(self, half: Roof) {
  expect (@indoors.sum(dyes => dyes.sum()) - F64(half.account.leaked)).abs() < 0.01
  for stain in half.stains() { @compare_stain(stain) }
}

fn Count.compare_stain(self, stain: Stain) {
  // The overhang's leaks count as at the wall, which is under patch 9.
  var own = undyed, moment = 0.0
  for patch, dyes in @indoors {
    if not stain.holds(max(patch, 9)) { continue }
    add(edit own, dyes)
    moment += F64(max(patch, 9)) * dyes.sum()
  }

  leaked = F64(stain.water)
  expect (own.sum() - leaked).abs() < 0.01
  found = stain.warm_patch() else {
    expect own[..12].sum() == 0.0
    return
  }

  shares = own.map(mass => mass / leaked)
  for source, share in shares {
    expect (F64(stain.melted_by[source]) / 1e6 / leaked - share).abs() < tolerance
  }

  // The stain is within a millimeter of the mean place of its leaks.
  expect (F64(stain.moment) - moment).abs() / leaked < 0.01

  outlined = shares[found.first..=found.last]
  said = stain.percents(found)
  expect (F64(said.patch) / 100.0 - outlined.sum()).abs() < 0.005 + tolerance
  expect (F64(said.attic) / 100.0 - (shares[..12].sum() - outlined.sum())).abs() < 0.01
  expect (F64(said.weather) / 100.0 - shares[12]).abs() < 0.005 + tolerance
  expect outlined.any(best => shares[..12].all(share => share < best + tolerance))
}

fn counted_step(edit season: Winter, edit counts: [Count; 2]) {
  (was, sky) = (copy season.roofs, season.sky())
  season.step()
  for index, half in season.roofs {
    counts[index].follow(was[index], half, sky)
    if season.minute % 60 == 0 { counts[index].compare(half) }
  }
}

// From a bare roof to the end of the second week, which has a bitter spell between two thaws.
test "a stain's shares agree with a count of its water, through ponds, refreezing and thaws" {
  set_time_limit(120s)
  var season = winter.before_the_storm(
    each(
      House {},
      House { insulation: [0; 12], thermostat: 26 },
      House { insulation: [0, 1, 1, 1, 1, 0, 1, 0, 2, 0, 1, 1], thermostat: 24 },
    )
  )

  var counts = [Count {}, Count {}]
  while season.minute < 14 * minutes_per_day {
    if season.minute == 3 * minutes_per_day { meddle(edit season) }
    counted_step(edit season, edit counts)
  }

  for count in counts {
    expect count.backed_up > 0 and count.refrozen > 0 and count.thawed > 0
    expect count.indoors.any(dyes => dyes[12] > 0.0)
    expect count.indoors.any(dyes => dyes[..12].sum() > 0.0)
  }
}

test "two stains on one side each have the shares of their own water" {
  set_time_limit(120s)
  var season = winter.before_the_storm(House {}), counts = [Count {}, Count {}]
  while season.minute < 35 * minutes_per_day {
    if season.minute == 8 * 60 { season.refit(bare_in_the_middle) }
    counted_step(edit season, edit counts)
  }

  expect season.roof(:west).stains().size == 2
}

// She cuts the west dam down, rakes some of the east side, and mends one bay.
fn meddle(edit season: Winter) {
  for patch in 0..12 {
    _ = season.chip(:west, patch)
    _ = season.rake(:east, 20 + patch)
  }

  season.lay_insulation(3)
}
