type Milligrams = Int where 1 <= it <= 50_000_000
pub data Leak { patch: Patch, origin: Origin, water: Milligrams }
pub type Leaks = List<Leak> where it.size <= 12

// The west stains that these leaks leave, in this order.
pub fn left_by(leaks: [Leak]) -> List<Stain> {
  var found = Origins()
  for leak in leaks {
    found.melt(leak.patch, leak.origin, leak.water, leak.water)
    found.leak(leak.patch, leak.water, found.leaked.sum() + leak.water)
  }

  gather(:west, found)
}

fn spans(patches: [Patch]) -> List<(Int, Int)> {
  leaks = patches.map(patch => Leak { patch, origin: 0, water: 1 })
  left_by(leaks).map(stain => (Int(stain.first), Int(stain.last)))
}

test "leaks share a stain across 40 cm of dry roof, and not across 50" {
  expect spans([]).is_empty()
  expect spans([25, 20]) == [(20, 25)]
  expect spans([26, 20]) == [(20, 20), (26, 26)]
  expect spans([20, 30, 45, 25]) == [(20, 30), (45, 45)]
}

test "a leak over the overhang counts as at the wall" {
  expect spans([0, 8, 14]) == [(9, 14)]
  expect spans([0, 15]) == [(9, 9), (15, 15)]
}

// How many centimeters of roof lie between two leaks. A patch is 10 cm wide, and the wall is a
// meter from the edge.
fn between(one: Leak, other: Leak) -> Int {
  (low, high) = (min(one.patch, other.patch), max(one.patch, other.patch))
  10 * high - max(10 * low + 10, 100)
}

// Starts each leak with a stain of its own, and joins any two that are near until none are left.
fn join(leaks: [Leak]) -> List<List<Leak>> {
  var groups = List<List<Leak>>()
  for leak in leaks {
    var joined: List<Leak> = [leak], apart = List<List<Leak>>()
    for group in groups {
      if group.any(other => between(leak, other) < 50) {
        joined.extend(group)
      } else {
        apart.push(group)
      }
    }

    groups = apart + [joined]
  }

  groups.sorted_by(group => group[0].patch)
}

test "the stains agree with leaks that are joined one at a time, in any order" (leaks: Leaks) {
  (found, groups) = (left_by(leaks), join(leaks))
  expect found.size == groups.size
  for index, group in groups {
    expect found[index].water == group.sum(leak => leak.water)
    expect found[index].moment == group.sum(leak => leak.water * max(leak.patch, 9))
    for origin, nanograms in found[index].melted_by {
      own = group.filter(leak => leak.origin == origin)
      expect nanograms == own.sum(leak => leak.water) * 1_000_000
    }
  }
}
