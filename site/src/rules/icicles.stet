// The icicles under an eave. Water comes over the edge a drop at a time, and runs down to a tip,
// where as much of it freezes as the cold allows. The rest drips.
import shading { random }
import ./heat
import ./laws
import ./parcel { Mass, melting_heat }
import ./slope { Icicle, Slope, icicle_count, place_of }
import ./weather { Weather }

// One drop stands for all those that fall along a meter of eave at about the same time.
pub const drop_mass = 40_000

// In air this many degrees below freezing, a whole drop freezes on an icicle a meter long.
const hard_frost: F32 = 12

// An icicle breaks under its own weight at this length, in meters.
pub const breaking_length: F32 = 1.45

// A drop gathers for a few minutes, and then runs down at so many meters a minute.
const gathering_minutes: F32 = 6
pub const running_speed: F32 = 0.03

// The share of the water that comes to each icicle, from the edge of the roof inward.
const shares: [F32; icicle_count] = [0.3, 0.07, 0.2, 0.04, 0.17, 0.06, 0.12, 0.04]

// What falls from an icicle's tip, or with it. Each has the icicle's length at the time.
pub type Fall = drip(icicle: Icicle, length: F32) | broken(icicle: Icicle, length: F32)

// `drops` says how far each icicle's drop has run, if it has one. That's negative while it gathers.
pub type Fringe {
  pub readonly drops: [F32?; icicle_count] = [none; icicle_count],
  fed: Icicle = 0,
  seed: Int,
}

pub fn Fringe.new(seed: Int) -> Fringe { Fringe { seed } }

pub fn length_of(ice: Mass) -> F32 { 0.3 * (F32(ice) / 1_000_000).pow(0.8) }

pub fn length(account: Slope, icicle: Icicle) -> F32 {
  length_of(account.places[place_of(icicle)].ice)
}

pub fn Fringe.step(edit self, edit account: Slope, sky: Weather, edit falls: List<Fall>) {
  claim laws.stays_dry(old account, account, 0)

  @take_from_edge(edit account)
  for icicle in 0..icicle_count {
    _ = account.warm(place_of(icicle), heat.from_sky(sky) / 8, :above)
    @run_drop(edit account, icicle, sky, edit falls)
    if length(account, icicle) > breaking_length { falls.push(snap(edit account, icicle)) }
  }
}

pub fn snap(edit account: Slope, icicle: Icicle) -> Fall {
  ice = account.chip(place_of(icicle), account.places[place_of(icicle)].ice)
  :broken(icicle, length_of(ice))
}

// The water that comes over the edge goes to one icicle until it makes a drop, and then to another.
fn Fringe.take_from_edge(edit self, edit account: Slope) {
  place = place_of(@fed)
  _ = account.spill(@fed, (account.places[0].water + 1) / 2)
  if account.places[place].water >= drop_mass {
    @seed += 2
    @fed = pick(random(@seed))
  }
}

// Chooses an icicle in proportion to its share, by a number from 0 to 1.
fn pick(chance: F32) -> Icicle {
  var passed: F32 = 0
  for icicle, share in shares {
    passed += share
    if chance < passed { return icicle }
  }

  0
}

fn Fringe.run_drop(
  edit self,
  edit account: Slope,
  icicle: Icicle,
  sky: Weather,
  edit falls: List<Fall>,
) {
  claim laws.stays_dry(old account, account, 0)

  place = place_of(icicle)
  run = @drops[icicle] else {
    if account.places[place].water >= drop_mass {
      @drops[icicle] = -gathering_minutes * running_speed
    }

    return
  }

  if run < length(account, icicle) {
    @drops[icicle] = run + running_speed
    return
  }

  @drops[icicle] = none
  _ = account.chill(place, heat_lost(sky, length(account, icicle)))
  if account.drain(place, account.places[place].water) > 0 {
    falls.push(:drip(icicle, length(account, icicle)))
  }
}

// A drop loses more heat on its way down a long icicle, so the long ones outgrow the rest.
fn heat_lost(sky: Weather, meters: F32) -> parcel.Heat {
  whole = drop_mass * melting_heat
  exposure = 0.25 + 0.75 * meters
  (F32(whole) * exposure * -sky.air / hard_frost).to_int_clamped(0, whole)
}
