// Stains that are made to order, from leaks that a test chooses or generates.
import ../rules/origins { Origin, Origins }
import ../rules/slope { Patch }
import ../rules/stains { Stain }

type Milligrams = Int where 0 <= it <= 50_000_000
pub data Leak { patch: Patch, origin: Origin, water: Milligrams }
pub type Leaks = List<Leak> where it.size <= 12

// The west stains that these leaks leave, in this order.
pub fn stains_left_by(leaks: [Leak]) -> List<Stain> {
  var found = Origins()
  for leak in leaks {
    found.melt(leak.patch, leak.origin, leak.water, leak.water)
    found.leak(leak.patch, leak.water)
  }

  stains.gather(:west, found)
}
