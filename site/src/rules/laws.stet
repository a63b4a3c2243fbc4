// What may happen to one side's account as time goes by, for the claims of the code that runs it.
// The figures are written out again here, so that a slip in the code's own isn't shared.
import ./parcel { Mass }
import ./slope { Patch, Slope, ice_in, patch_count, snow_in }

// The account has carried on from `before`. Nothing is struck out of it, no crack is mended, any
// new snow has fallen, and each new milligram of ice has given up 334 millijoules.
pub spec fn carries_on(before: Slope, after: Slope) -> Bool {
  released = after.heat_released - before.heat_released
  after.fallen >= before.fallen
    and after.leaked >= before.leaked
    and after.runoff >= before.runoff
    and snow_in(after.places) - snow_in(before.places) <= after.fallen - before.fallen
    and released >= 0
    and (ice_in(after.places) - ice_in(before.places)) * 334 <= released
    and every patch in 0..patch_count { after.is_cracked[patch] or not before.is_cracked[patch] }
}

// It has carried on with `snow` more fallen, and with nothing cracked or let into the house.
pub spec fn stays_dry(before: Slope, after: Slope, snow: Int) -> Bool {
  carries_on(before, after)
    and after.fallen == before.fallen + snow
    and after.leaked == before.leaked
    and after.is_cracked == before.is_cracked
}

// Shingles overlap by 75 mm, or by 25 mm once they're cracked. A millimeter on a patch weighs
// 100,000 milligrams.
spec fn overlap(account: Slope, patch: Patch) -> Int {
  if account.is_cracked[patch] { 2_500_000 } else { 7_500_000 }
}

// Some ice further down the roof stands more than this patch's overlap above what its water lies
// on. Each patch is 50 mm above the last.
pub spec fn is_dammed(account: Slope, patch: Patch) -> Bool {
  any dam in 0..patch {
    account.places[dam].ice - (patch - dam) * 5_000_000
      > account.places[patch].ice + overlap(account, patch)
  }
}

// The patch's water stands ponded deeper than its own shingles overlap.
pub spec fn is_ponded_too_deep(account: Slope, patch: Patch) -> Bool {
  is_dammed(account, patch) and account.places[patch].water > overlap(account, patch)
}

// The patch has leaked if, and only if, its water stood ponded that deep before it did.
pub spec fn leaks_rightly(after: Slope, patch: Patch, leak: Mass) -> Bool {
  (leak > 0)
    == (is_dammed(after, patch) and after.places[patch].water + leak > overlap(after, patch))
}

// A minute has gone by, in which `snow` fell on each patch, and each let in its part of `leaks`.
pub spec fn is_a_minute_on(
  before: Slope,
  after: Slope,
  snow: Mass,
  leaks: [Mass; patch_count],
) -> Bool {
  carries_on(before, after)
    and after.fallen == before.fallen + patch_count * snow
    and after.leaked == before.leaked + leaks.sum()
    and after.is_cracked == before.is_cracked
    and every patch in 0..patch_count { leaks_rightly(after, patch, leaks[patch]) }
}

// Nothing has happened, except that some snow and ice may have been brought down to the heap.
// That has cracked each patch that lost the last of its ice, and no other.
pub spec fn is_only_cleared(before: Slope, after: Slope) -> Bool {
  (after.fallen, after.leaked, after.runoff) == (before.fallen, before.leaked, before.runoff)
    and (after.heat_absorbed, after.heat_released) == (before.heat_absorbed, before.heat_released)
    and snow_in(after.places) == snow_in(before.places)
    and ice_in(after.places) == ice_in(before.places)
    and every place in 0..slope.heap {
      (was, now) = (before.places[place], after.places[place])
      now.snow <= was.snow and now.ice <= was.ice and now.water == was.water
    }
    and every patch in 0..patch_count {
      is_bared = before.places[patch].ice > 0 and after.places[patch].ice == 0
      after.is_cracked[patch] == (before.is_cracked[patch] or is_bared)
    }
}
