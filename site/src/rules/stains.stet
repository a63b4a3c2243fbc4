// The stains on the ceiling. They're worked out afresh from what has come through each patch, so
// two of them become one as soon as their leaks have grown together.
import ./origins { Amounts, Origin, Origins }
import ./parcel { Mass }
import ./roof { Side }
import ./slope { Patch, patch_count }

// Leaks have stains of their own if so many patches that have never leaked lie between them.
const parting_patches = 5

// A stain has all the water that has come through the patches from `first` to `last`. `moment` adds
// up the patch that each milligram came through.
pub data Stain {
  side: Side,
  first: Patch,
  last: Patch,
  water: Mass,
  moment: Int,
  melted_by: Amounts,
}

pub fn Stain.holds(self, patch: Patch) -> Bool { @first <= patch <= @last }

// The stains of one side, from the wall inward.
pub fn gather(side: Side, found: Origins) -> List<Stain> {
  // Every drop that has leaked is in exactly one stain, which has no other water.
  claim result.sum(stain => stain.water) == found.leaked.sum()
  claim every patch: Patch {
    found.leaked[patch] == 0 or result.any(stain => stain.holds(patch))
  }

  claim every stain in result { stain.side == side and is_made_of(stain, found) }

  // Half a meter of roof that has never leaked lies between any two stains, and none within one.
  claim every later in 0..result.size {
    every earlier in 0..later { (result[later].first - result[earlier].last - 1) * 10 >= 50 }
  }

  claim every stain in result { is_unbroken(stain, found.leaked) }

  var stains = List<Stain>()
  for patch in 0..patch_count {
    if found.leaked[patch] == 0 { continue }
    if stains.last() is not some(before) or patch - before.last > parting_patches {
      melted_by: Amounts = [0; origins.weather + 1]
      stains.push(Stain { side, first: patch, last: patch, water: 0, moment: 0, melted_by })
    }

    stains[stains.size - 1].take_in(patch, found)
  }

  stains
}

fn Stain.take_in(edit self, patch: Patch, found: Origins) {
  @last = patch
  @water += found.leaked[patch]
  @moment += patch * found.leaked[patch]
  for origin in 0..=origins.weather { @melted_by[origin] += found.leaked_from[patch][origin] }
}

// It begins and ends at a leak, and has the water and the shares of its own patches.
spec fn is_made_of(stain: Stain, found: Origins) -> Bool {
  stain.first <= stain.last
    and found.leaked[stain.first] > 0
    and found.leaked[stain.last] > 0
    and stain.water == found.leaked[stain.first..=stain.last].sum()
    and every origin: Origin {
      stain.melted_by[origin]
        == found.leaked_from[stain.first..=stain.last].sum(from => from[origin])
    }
}

// Of any five patches in a row, which make half a meter, some have leaked.
spec fn is_unbroken(stain: Stain, leaked: [Mass; patch_count]) -> Bool {
  every from in stain.first..stain.last - 4 {
    any patch in from..from + 5 { leaked[patch] > 0 }
  }
}
