// The account of all the snow that falls on one side of the roof, in a slice a meter thick.
// Other modules can only change a Slope through these methods, so its rules hold whatever they do.
import ./parcel { Heat, Mass, Parcel, Source, melting_heat }

// The roof is cut into patches ten centimeters wide, counted up from the edge. The first few are
// the overhang, which has no house under it.
pub const patch_count = 46
pub const overhang_patches = 10
pub const icicle_count = 8

pub type Patch = Int where 0 <= it < patch_count
pub type Icicle = Int where 0 <= it < icicle_count

// A place is a patch, an icicle, or the heap on the ground below the eave.
pub const heap = patch_count + icicle_count
pub type Place = Int where 0 <= it <= heap

pub fn place_of(icicle: Icicle) -> Place { patch_count + icicle }

// `leaked` is the water that has got into the house, and `runoff` is what the ground has taken.
pub type Slope {
  pub readonly places: List<Parcel>,
  pub readonly fallen: Mass = 0,
  pub readonly leaked: Mass = 0,
  pub readonly runoff: Mass = 0,
  pub readonly heat_absorbed: Heat = 0,
  pub readonly heat_released: Heat = 0,
  pub readonly is_cracked: [Bool; patch_count] = [false; patch_count],
} where places.size == heap + 1
  // All fallen snow remains counted as snow, ice, water or runoff.
  claim @fallen == snow_in(@places) + ice_in(@places) + water_in(@places) + @leaked + @runoff
  // Whatever is liquid still holds its melting heat, and all the rest of that heat was given up.
  claim @heat_absorbed - @heat_released == melting_heat * (water_in(@places) + @leaked + @runoff)
  // Snow only comes from the sky, and nothing turns back into it.
  claim every method except [add_snow] {
    @fallen == old @fallen and snow_in(@places) <= snow_in(old @places)
  }
  // Only chilling makes ice or gives up heat. Ice that's there can only melt, or go to the heap.
  claim every method except [chill] {
    @heat_released == old @heat_released
      and ice_in(@places) <= ice_in(old @places)
      and every place in 0..heap { @places[place].ice <= (old @places)[place].ice }
  }
  // Only warming melts anything.
  claim every method except [warm] { @heat_absorbed == old @heat_absorbed }
  // Only seeping lets water into the house.
  claim every method except [seep] { @leaked == old @leaked }
  // Only chipping cracks shingles, and nothing mends them.
  claim every method except [chip] { @is_cracked == old @is_cracked }
  // A patch's water can only freeze, trickle to the next patch, spill over the eave or seep in.
  claim every pub method except [chill, trickle, spill, seep] {
    every patch in 0..patch_count { @places[patch].water >= (old @places)[patch].water }
  }

pub spec fn snow_in(places: [Parcel]) -> Int { places.sum(parcel => parcel.snow) }
pub spec fn ice_in(places: [Parcel]) -> Int { places.sum(parcel => parcel.ice) }
pub spec fn water_in(places: [Parcel]) -> Int { places.sum(parcel => parcel.water) }

// Nothing has frozen or melted, and nothing has got into the house.
spec fn is_only_moved(before: Slope, after: Slope) -> Bool {
  after.fallen == before.fallen
    and after.leaked == before.leaked
    and snow_in(after.places) == snow_in(before.places)
    and ice_in(after.places) == ice_in(before.places)
}

// This much water has gone from one place, and no other patch has gained or lost any.
spec fn is_only_taken(before: Slope, after: Slope, from: Place, mass: Mass) -> Bool {
  after.places[from].water == before.places[from].water - mass and every patch in 0..patch_count {
    patch == from or after.places[patch].water == before.places[patch].water
  }
}

pub fn Slope.new() -> Slope { Slope { places: List.filled(heap + 1, Parcel {}) } }

pub fn Slope.snow(self) -> Int { @places.sum(parcel => parcel.snow) }
pub fn Slope.ice(self) -> Int { @places.sum(parcel => parcel.ice) }
pub fn Slope.water(self) -> Int { @places.sum(parcel => parcel.water) }

pub fn Slope.add_snow(edit self, patch: Patch, mass: Mass) {
  claim @fallen == old @fallen + mass
  claim @places[patch].snow == (old @places)[patch].snow + mass
  claim ice_in(@places) == ice_in(old @places) and @leaked == old @leaked

  @places[patch].snow += mass
  @fallen += mass
}

// Offers a place some heat, and returns how much melts.
pub fn Slope.warm(edit self, place: Place, heat: Heat, source: Source) -> Mass {
  spec before = (old @places)[place]
  claim result == min(before.snow + before.ice, heat / melting_heat)
  claim @places[place].water == before.water + result
  claim @heat_absorbed == old @heat_absorbed + result * melting_heat
  claim ice_in(@places) <= ice_in(old @places)

  melted = @places[place].melt(heat, source)
  @heat_absorbed += melted * melting_heat
  melted
}

// Lets the cold draw up to `heat` from a place, and returns how much freezes.
pub fn Slope.chill(edit self, place: Place, heat: Heat) -> Mass {
  claim result == min((old @places)[place].water, heat / melting_heat)
  claim @places[place].ice == (old @places)[place].ice + result
  claim is_only_taken(old self, self, place, result)

  // No ice appears anywhere unless its melting heat has been given up.
  claim (ice_in(@places) - ice_in(old @places)) * melting_heat
    == @heat_released - old @heat_released
  claim @heat_released - old @heat_released <= heat

  frozen = @places[place].freeze(heat)
  @heat_released += frozen * melting_heat
  frozen
}

// Moves up to `most` of a place's water to another, and returns how much moved.
fn Slope.pour(edit self, from: Place, to: Place, most: Mass) -> Mass {
  claim result == min((old @places)[from].water, most)
  claim if from != to { @places[to].water == (old @places)[to].water + result }
  claim is_only_moved(old self, self) and @runoff == old @runoff

  poured = min(@places[from].water, most)
  @places[from].water -= poured
  @places[to].water += poured
  poured
}

// Lets up to `most` of the water at the roof's edge over the eave, and returns how much went.
pub fn Slope.spill(edit self, icicle: Icicle, most: Mass) -> Mass {
  claim result == min((old @places)[0].water, most) and is_only_taken(old self, self, 0, result)
  claim @places[place_of(icicle)].water == (old @places)[place_of(icicle)].water + result
  claim is_only_moved(old self, self) and @runoff == old @runoff

  @pour(0, place_of(icicle), most)
}

// Lets up to `most` of an icicle's or the heap's water go into the ground, and returns how much
// went.
pub fn Slope.drain(edit self, place: Place, most: Mass) -> Mass {
  proved require place >= patch_count
  claim result == min((old @places)[place].water, most)
  claim is_only_moved(old self, self) and @runoff == old @runoff + result

  drained = min(@places[place].water, most)
  @places[place].water -= drained
  @runoff += drained
  drained
}

// Pulls up to `most` of a patch's snow down to the heap, and returns how much fell.
pub fn Slope.rake(edit self, patch: Patch, most: Mass) -> Mass {
  claim result == min((old @places)[patch].snow, most)
  claim @places[heap].snow == (old @places)[heap].snow + result
  claim is_only_moved(old self, self) and @runoff == old @runoff

  raked = min(@places[patch].snow, most)
  @places[patch].snow -= raked
  @places[heap].snow += raked
  raked
}

// Breaks up to `most` of the ice off an icicle or a patch, and returns how much lands on the heap.
// A blow that takes the last ice off a patch cracks its shingles.
pub fn Slope.chip(edit self, place: Place, most: Mass) -> Mass {
  require place != heap
  claim result == min((old @places)[place].ice, most)
  claim @places[place].ice == (old @places)[place].ice - result
  claim @places[heap].ice == (old @places)[heap].ice + result
  claim is_only_moved(old self, self) and @runoff == old @runoff
  claim every patch in 0..patch_count {
    is_bared = patch == place and 0 < (old @places)[patch].ice <= most
    @is_cracked[patch] == ((old @is_cracked)[patch] or is_bared)
  }

  chipped = min(@places[place].ice, most)
  @places[place].ice -= chipped
  @places[heap].ice += chipped
  if place < patch_count and chipped > 0 and @places[place].ice == 0 { @is_cracked[place] = true }
  chipped
}

// ## Ponds and leaks

// A height is measured by the mass of water that would stand that high on one patch.
pub const millimeter = 100_000
pub const rise_per_patch = 50 * millimeter

// Water has to stand higher than this to get over the top of a shingle and under the next.
pub fn Slope.overlap(self, patch: Patch) -> Mass {
  if @is_cracked[patch] { 25 * millimeter } else { 75 * millimeter }
}

// Each minute, one part in this many of the water above the overlap seeps in.
const seep_minutes = 6000

// The height of what a patch's water lies on, which is its ice or else its shingles.
pub fn Slope.bed(self, patch: Patch) -> Int { patch * rise_per_patch + @places[patch].ice }

pub fn Slope.water_level(self, patch: Patch) -> Int { @bed(patch) + @places[patch].water }

// Evens out the water between a patch and the one below it. A running film only moves by halves,
// so that it trickles. Returns how much ran down, which is negative if a pond backed up.
pub fn Slope.trickle(edit self, patch: Patch) -> Int {
  require patch > 0
  claim is_only_moved(old self, self) and @runoff == old @runoff
  claim @places[patch].water == (old @places)[patch].water - result
  claim @places[patch - 1].water == (old @places)[patch - 1].water + result
  claim every other in 0..patch_count {
    other == patch or other == patch - 1 or @places[other] == (old @places)[other]
  }

  // Water never climbs above the level that it came from.
  claim if result > 0 { @water_level(patch - 1) <= @water_level(patch) }
  claim if result < 0 { @water_level(patch) <= @water_level(patch - 1) }

  drop = @water_level(patch) - @water_level(patch - 1)
  if drop >= 0 {
    @pour(patch, patch - 1, min(drop, @places[patch].water + 1) / 2)
  } else {
    -@pour(patch - 1, patch, -drop / 2)
  }
}

// How deep a patch's water stands below the top of the highest ice between it and the edge. Any
// water above that is on its way over, and isn't ponded.
pub fn Slope.pond_depth(self, patch: Patch) -> Mass {
  claim result <= @places[patch].water
  claim result == 0 or any dam in 0..patch { @bed(dam) >= @bed(patch) + result }
  claim result == @places[patch].water
    or every dam in 0..patch { @bed(dam) <= @bed(patch) + result }

  var held = 0
  for dam in 0..patch { held = max(held, @bed(dam) - @bed(patch)) }
  min(held, @places[patch].water)
}

// Lets a minute's leak through a patch's shingles, and returns how much got in.
pub fn Slope.seep(edit self, patch: Patch) -> Mass {
  claim (result > 0) == ((old self).pond_depth(patch) > @overlap(patch))
  claim @leaked == old @leaked + result and is_only_taken(old self, self, patch, result)
  claim @fallen == old @fallen and ice_in(@places) == ice_in(old @places)

  // A leak never drains its pond below the overlap, and a roof with no dam never leaks.
  claim if result > 0 { @places[patch].water >= @overlap(patch) }
  claim if result > 0 {
    any dam in 0..patch { (old @places)[dam].ice > @overlap(patch) }
  }

  excess = @pond_depth(patch) - @overlap(patch)
  if excess <= 0 { return 0 }
  leak = excess.ceil_div(seep_minutes)
  @places[patch].water -= leak
  @leaked += leak
  leak
}
