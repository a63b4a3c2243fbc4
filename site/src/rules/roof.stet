// A minute in the life of one side of the roof: snow falls, melts, runs down, freezes and leaks.
import shading { mix, smoothstep }
import ./attic { Attic, Column, column_count }
import ./heat
import ./house { Bay }
import ./icicles { Fall, Fringe }
import ./laws
import ./origins { Origins }
import ./parcel { Mass }
import ./slope { Icicle, Patch, Slope, millimeter, overhang_patches, patch_count }
import ./stains { Stain }
import ./weather { Weather, minutes_per_day }

pub table Side | label: Str {
  west         | "west"
  east         | "east"
}

// Snow that's any deeper slides off.
const deepest_snow = 440 * millimeter / heat.snow_bulk

// `falls`, `melting`, `running` and `leaking` say what happened in the last minute.
pub type Roof {
  pub readonly side: Side,
  pub readonly account: Slope = Slope(),
  pub readonly fringe: Fringe,
  pub readonly origins: Origins = Origins(),
  pub readonly falls: List<Fall> = [],
  pub readonly deck: [F32; patch_count] = [0.0; patch_count],
  pub readonly melting: [Mass; patch_count] = [0; patch_count],
  pub readonly running: [Int; patch_count] = [0; patch_count],
  pub readonly leaking: [Mass; patch_count] = [0; patch_count],
}
  // Whatever has leaked is put down to some place on the roof.
  claim @origins.leaked.sum() == @account.leaked
  // Between one minute and the next, all that can be done to a roof is to clear it.
  claim every pub method except [step] { laws.is_only_cleared(old @account, @account) }
  claim every pub method except [step] { identical(@origins, old @origins) }
  claim every method { @side == old @side }

pub fn Roof.new(side: Side) -> Roof {
  claim result.side == side and every bay: Bay { result.origins.lacks(bay) }

  Roof { side, fringe: Fringe(Int(side)) }
}

// The first ten patches are outside the wall, and there are six to each bay after that.
spec fn is_over(side: Side, patch: Patch, bay: Bay) -> Bool {
  from_wall = if side is :west { bay } else { 11 - bay }
  10 + 6 * from_wall <= patch < 16 + 6 * from_wall
}

// Any bay that has gained a share since `before` has just melted something above it, on one of the
// first `count` patches.
spec fn Roof.blames_only_melting(self, before: Origins, count: Int) -> Bool {
  every bay: Bay {
    if before.lacks(bay) and not @origins.lacks(bay) {
      any patch in 0..min(count, patch_count) { is_over(@side, patch, bay) and @melting[patch] > 0 }
    }
  }
}

// The column of the attic that's under a patch, or nearest to it.
pub fn column_under(side: Side, patch: Patch) -> Column {
  from_wall = max(patch - overhang_patches, 0)
  if side is :west { from_wall } else { column_count - 1 - from_wall }
}

// The snow that a minute of this weather brings to each patch.
pub fn snow_per_patch(sky: Weather) -> Mass {
  per_minute = sky.snowfall * F32(10 * millimeter) / F32(heat.snow_bulk * minutes_per_day)
  per_minute.to_int_clamped(0, millimeter)
}

pub fn Roof.step(edit self, sky: Weather, loft: Attic) {
  claim laws.is_a_minute_on(old @account, @account, snow_per_patch(sky), @leaking)

  // No water is put down to a bay until its heat has melted some on this side, just above it.
  claim @blames_only_melting(old @origins, patch_count)

  snow = snow_per_patch(sky)
  for patch in 0..patch_count {
    invariant laws.stays_dry(old @account, @account, patch * snow) and @side == old @side
    invariant @blames_only_melting(old @origins, patch)

    @gather_snow(patch, snow)
    @exchange_heat(patch, sky, @air_under(patch, sky, loft))
  }

  @falls.clear()
  @fringe.step(edit @account, sky, edit @falls)
  @thaw_heap(sky)
  for patch in 1..patch_count {
    // Nothing gets in while the water runs, so the leak is the last thing in a minute.
    invariant laws.stays_dry(old @account, @account, patch_count * snow) and @side == old @side
    invariant @blames_only_melting(old @origins, patch_count)

    @trickle(patch)
  }

  @leak()
}

fn Roof.leak(edit self) {
  claim laws.is_a_minute_on(old @account, @account, 0, @leaking)
  claim origins.blames_no_more(old @origins, @origins)

  for patch in 0..patch_count {
    invariant @account.leaked == old @account.leaked + @leaking[..patch].sum()
    invariant every done in 0..patch { laws.leaks_rightly(@account, done, @leaking[done]) }

    @leaking[patch] = @account.seep(patch)
    @origins.leak(patch, @leaking[patch])
  }
}

fn Roof.water_on(self, patch: Patch) -> Mass { @account.places[patch].water }

fn Roof.trickle(edit self, patch: Patch) {
  @running[patch] = @account.trickle(patch)
  (from, to) = if @running[patch] >= 0 { (patch, patch - 1) } else { (patch - 1, patch) }
  @origins.flow(from, to, @running[patch].abs(), @water_on(to))
}

// The attic's warmth fades out over the top of the wall.
fn Roof.air_under(self, patch: Patch, sky: Weather, loft: Attic) -> F32 {
  indoors = smoothstep(-2, 2.5, F32(patch - overhang_patches))
  mix(sky.air, loft.air[column_under(@side, patch)], indoors)
}

fn Roof.gather_snow(edit self, patch: Patch, snow: Mass) {
  claim laws.stays_dry(old @account, @account, snow)

  @account.add_snow(patch, snow)
  excess = @account.places[patch].snow - deepest_snow
  if excess > 0 { _ = @account.rake(patch, excess) }
}

fn Roof.exchange_heat(edit self, patch: Patch, sky: Weather, under: F32) {
  claim laws.stays_dry(old @account, @account, 0)
  claim every bay: Bay {
    if (old @origins).lacks(bay) {
      @origins.lacks(bay) or (is_over(@side, patch, bay) and @melting[patch] > 0)
    }
  }

  cover = @account.places[patch]
  watts = heat.balance(cover, under, sky)
  @deck[patch] = heat.deck_temperature(cover, under, sky)
  @melting[patch] = @account.warm(patch, heat.in_a_minute(watts), :below)
  @origins.melt(patch, @origin_under(patch), @melting[patch], @water_on(patch))
  thawed = @account.warm(patch, heat.from_sky(sky), :above)
  @origins.melt(patch, origins.weather, thawed, @water_on(patch))
  _ = @account.chill(patch, min(heat.in_a_minute(-watts), heat.most_lost(cover)))
}

fn Roof.origin_under(self, patch: Patch) -> origins.Origin {
  if patch < overhang_patches { origins.weather } else { attic.bay_of(column_under(@side, patch)) }
}

// The heap is spread over about as much ground as ten patches.
fn Roof.thaw_heap(edit self, sky: Weather) {
  melted = @account.warm(slope.heap, 10 * heat.from_sky(sky), :above)
  _ = @account.drain(slope.heap, melted)
}

// ## What the homeowner does

// Clears a patch of snow, and returns how much there was.
pub fn Roof.rake(edit self, patch: Patch) -> Mass {
  @account.rake(patch, @account.places[patch].snow)
}

// Takes 5 cm off a patch's ice, or all that there is, and returns how much that was.
pub fn Roof.chip(edit self, patch: Patch) -> Mass { @account.chip(patch, 50 * millimeter) }

pub fn Roof.snap(edit self, icicle: Icicle) -> Fall { icicles.snap(edit @account, icicle) }

// ## Measurements

// The stains under this side, from the wall inward.
pub fn Roof.stains(self) -> List<Stain> {
  claim result.sum(stain => stain.water) == @account.leaked

  stains.gather(@side, @origins)
}

pub fn Roof.crack_count(self) -> Size { @account.is_cracked.count(is_cracked => is_cracked) }

// The greatest thickness of ice, in meters.
pub fn Roof.dam_height(self) -> F32 {
  heat.depth(@account.places[..patch_count].map(cover => cover.ice).max() else 0)
}

// The greatest depth of ponded water, as a Slope measures heights.
pub fn Roof.deepest_pond(self) -> Mass {
  List.filled_by(patch_count, patch => @account.pond_depth(patch)).max() else 0
}

// How far a patch's pond stands over its own shingles' overlap. It's negative if it's under.
pub fn Roof.excess(self, patch: Patch) -> Int {
  @account.pond_depth(patch) - @account.overlap(patch)
}

// This goes by the pond as it stands, since its dam may have been chipped since the last minute.
pub fn Roof.leaks_at(self, patch: Patch) -> Bool {
  claim result == laws.is_ponded_too_deep(@account, patch)

  @excess(patch) > 0
}

// A pond that she has just deepened hasn't leaked yet, so this goes by the stain that it will feed.
pub fn Roof.drips_from(self, stain: Stain) -> Bool {
  for patch in 0..patch_count {
    if stain.would_take(patch) and @leaks_at(patch) { return true }
  }

  false
}

pub fn Roof.is_leaking(self) -> Bool {
  claim result == any patch: Patch { laws.is_ponded_too_deep(@account, patch) }

  for patch in 0..patch_count {
    if @leaks_at(patch) { return true }
  }

  false
}
