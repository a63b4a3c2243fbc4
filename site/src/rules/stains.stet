// The stains on the ceiling. They're worked out afresh from what has come through each patch, so
// two of them become one as soon as their leaks have grown together.
import ./house { Bay, bay_count }
import ./origins { Amounts, Origin, Origins }
import ./parcel { Mass }
import ./roof { Side }
import ./slope { Patch, patch_count }

// Leaks have stains of their own if so many patches that have never leaked lie between them.
const parting_patches = 5

// A stain has all the water that has come through the patches from `first` to `last`. `moment` adds
// up the patch that each milligram came through.
pub data Stain {
  side: Side,
  first: Patch,
  last: Patch,
  water: Mass,
  moment: Int,
  melted_by: Amounts,
}

pub fn Stain.holds(self, patch: Patch) -> Bool { @first <= patch <= @last }

// Whether a leak through this patch would go into the stain.
pub fn Stain.would_take(self, patch: Patch) -> Bool {
  @first - parting_patches <= max(patch, origins.wall_patch) <= @last + parting_patches
}

// The stains of one side, from the wall inward.
pub fn gather(side: Side, found: Origins) -> List<Stain> {
  // Every drop that has leaked is in exactly one stain, which has no other water.
  claim result.sum(stain => stain.water) == found.leaked.sum()
  claim are_all_held(result, found.leaked)
  claim every stain in result { stain.side == side and is_made_of(stain, found) }

  // Half a meter of roof that has never leaked lies between any two stains, and none within one.
  claim are_apart(result)
  claim every stain in result { is_unbroken(stain, found.leaked) }

  var stains = List<Stain>()
  for patch in 0..patch_count {
    invariant stains.sum(stain => stain.water) == found.leaked[..patch].sum()
    invariant every stain in stains {
      stain.side == side and stain.last < patch and is_made_of(stain, found)
    }

    invariant if stains.last() is some(inmost) {
      found.leaked[inmost.first..patch].sum() == inmost.water
    }

    if found.leaked[patch] == 0 { continue }
    if edit stains.last() is some(inmost) and patch - inmost.last <= parting_patches {
      inmost = stain_under(side, inmost.first, patch, found)
    } else {
      stains.push(stain_under(side, patch, patch, found))
    }
  }

  stains
}

fn stain_under(side: Side, first: Patch, last: Patch, found: Origins) -> Stain {
  proved require first <= last
  claim (result.side, result.first, result.last) == (side, first, last)
  claim if found.leaked[first] > 0 and found.leaked[last] > 0 { is_made_of(result, found) }

  var moment = 0
  for patch in first..=last { moment += patch * found.leaked[patch] }
  var melted_by: Amounts = [0; origins.weather + 1]
  for origin in 0..=origins.weather {
    melted_by[origin] = found.leaked_from[first..=last].sum(from => from[origin])
  }

  Stain { side, first, last, water: found.leaked[first..=last].sum(), moment, melted_by }
}

// Each patch that has leaked is in some stain.
spec fn are_all_held(stains: [Stain], leaked: [Mass; patch_count]) -> Bool {
  every patch: Patch {
    if leaked[patch] > 0 {
      any stain in stains { stain.holds(patch) }
    }
  }
}

// A patch is 10 cm wide.
spec fn are_apart(stains: [Stain]) -> Bool {
  every later in 0..stains.size {
    every earlier in 0..later { (stains[later].first - stains[earlier].last - 1) * 10 >= 50 }
  }
}

// It begins and ends at a leak, and has the water and the shares of its own patches.
spec fn is_made_of(stain: Stain, found: Origins) -> Bool {
  stain.first <= stain.last
    and found.leaked[stain.first] > 0
    and found.leaked[stain.last] > 0
    and stain.water == found.leaked[stain.first..=stain.last].sum()
    and every origin: Origin {
      stain.melted_by[origin]
        == found.leaked_from[stain.first..=stain.last].sum(from => from[origin])
    }
}

// Of any five patches in a row, which make half a meter, some have leaked.
spec fn is_unbroken(stain: Stain, leaked: [Mass; patch_count]) -> Bool {
  every from in stain.first..stain.last - 4 {
    any patch in from..from + 5 { leaked[patch] > 0 }
  }
}

// ## Tracing

// A run of bays that supplied a stain.
pub data WarmPatch { first: Bay, last: Bay }

// The bay that gave the most to the stain, with those beside it that gave nearly as much. It's none
// if the house's heat had no part in it.
pub fn Stain.warm_patch(self) -> WarmPatch? {
  claim (result is none) == every bay in 0..bay_count { @melted_by[bay] == 0 }
  claim if result is some(found) {
    any best in found.first..=found.last { is_drawn_around(@melted_by, best, found) }
  }

  // No bay is blamed for a stain that it had no part in.
  claim if result is some(found) {
    every bay in found.first..=found.last { @melted_by[bay] > 0 }
  }

  var best: Bay = 0, most = 0
  for bay in 0..bay_count {
    if @melted_by[bay] > most { (best, most) = (bay, @melted_by[bay]) }
  }

  if most == 0 { return none }
  var first = best, last = best
  while first > 0 and @melted_by[first - 1] > most * 3 / 4 { first -= 1 }
  while last + 1 < bay_count and @melted_by[last + 1] > most * 3 / 4 { last += 1 }
  WarmPatch { first, last }
}

// No bay gave more than `best`. The patch has the bays on each side of it, for as far as they gave
// over three quarters as much.
spec fn is_drawn_around(gave: Amounts, best: Bay, found: WarmPatch) -> Bool {
  enough = 3 * gave[best]
  gave[best] > 0
    and (every bay in 0..bay_count { gave[bay] <= gave[best] })
    and (every bay in found.first..=found.last { 4 * gave[bay] > enough })
    and (found.first == 0 or 4 * gave[found.first - 1] <= enough)
    and (found.last == bay_count - 1 or 4 * gave[found.last + 1] <= enough)
}

// What a warm patch, the rest of the attic and the weather gave to a stain.
pub data Percents { patch: Int, attic: Int, weather: Int }

// It rounds the running totals, and not each part, so that the parts add up.
pub fn Stain.percents(self, found: WarmPatch) -> Percents {
  require found.first <= found.last and @melted_by[found.first] > 0
  claim @is_told_by(found, result)

  patch = @melted_by[found.first..=found.last].sum()
  indoors = @melted_by[..bay_count].sum()
  all = indoors + @melted_by[origins.weather]
  Percents {
    patch: percent_of(patch, all),
    attic: percent_of(indoors, all) - percent_of(patch, all),
    weather: 100 - percent_of(indoors, all),
  }
}

// A hundred times a few years' leak is too many nanograms for an Int.
fn percent_of(part: Int, whole: Int) -> Int { Int((200 * i128(part) + whole) / (2 * i128(whole))) }

// The three add up to 100, and each is within 1 of the truth.
pub spec fn Stain.is_told_by(self, found: WarmPatch, said: Percents) -> Bool {
  (patch, all) = (@melted_by[found.first..=found.last].sum(), @melted_by.sum())
  weather = @melted_by[12]
  said.patch + said.attic + said.weather == 100
    and is_near(said.patch, patch, all)
    and is_near(said.attic, all - patch - weather, all)
    and is_near(said.weather, weather, all)
}

spec fn is_near(percent: Int, part: Int, whole: Int) -> Bool {
  percent >= 0 and -whole < percent * whole - 100 * part < whole
}
