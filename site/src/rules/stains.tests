import ../helpers/leaks { Leak, Leaks, stains_left_by }
import ../helpers/winters { warm_bays }

fn spans(patches: [Patch]) -> List<(Int, Int)> {
  leaks = patches.map(patch => Leak { patch, origin: 0, water: 1 })
  stains_left_by(leaks).map(stain => (Int(stain.first), Int(stain.last)))
}

test "leaks share a stain across 40 cm of dry roof, and not across 50" {
  expect spans([]).is_empty()
  expect spans([25, 20]) == [(20, 25)]
  expect spans([26, 20]) == [(20, 20), (26, 26)]
  expect spans([20, 30, 45, 25]) == [(20, 30), (45, 45)]
}

test "a leak over the overhang counts as at the wall" {
  expect spans([0, 8, 14]) == [(9, 14)]
  expect spans([0, 15]) == [(9, 9), (15, 15)]
}

// How many centimeters of roof lie between two leaks. A patch is 10 cm wide, and the wall is a
// meter from the edge.
fn between(one: Leak, other: Leak) -> Int {
  (low, high) = (min(one.patch, other.patch), max(one.patch, other.patch))
  10 * high - max(10 * low + 10, 100)
}

// Starts each leak with a stain of its own, and joins any two that are near until none are left.
fn join(leaks: [Leak]) -> List<List<Leak>> {
  var groups = List<List<Leak>>()
  for leak in leaks {
    var joined: List<Leak> = [leak], apart = List<List<Leak>>()
    for group in groups {
      if group.any(other => between(leak, other) < 50) {
        joined.extend(group)
      } else {
        apart.push(group)
      }
    }

    groups = apart + [joined]
  }

  groups.sorted_by(group => group[0].patch)
}

test "the stains agree with leaks that are joined one at a time, in any order" (leaks: Leaks) {
  (found, groups) = (stains_left_by(leaks), join(leaks.filter(leak => leak.water > 0)))
  expect found.size == groups.size
  for index, group in groups {
    expect found[index].water == group.sum(leak => leak.water)
    expect found[index].moment == group.sum(leak => leak.water * max(leak.patch, 9))
    for origin, nanograms in found[index].melted_by {
      own = group.filter(leak => leak.origin == origin)
      expect nanograms == own.sum(leak => leak.water) * 1_000_000
    }
  }
}

// A stain with so many milligrams from each bay, and then from the weather.
fn stained_by(masses: [Mass]) -> Stain {
  leaks = List.filled_by(masses.size, origin => Leak { patch: 12, origin, water: masses[origin] })
  stains_left_by(leaks)[0]
}

fn bays_blamed_for(masses: [Mass]) -> (Int, Int)? { warm_bays(stained_by(masses)) }

test "there's no warm patch to blame for the thaw's own water" {
  expect bays_blamed_for([0, 0, 0, 0, 0, 0, 0, 0, 0, 0, 0, 0, 100]) is none
}

test "a warm patch takes in the neighbors that gave over three quarters as much, up to a gap" {
  expect bays_blamed_for([74, 76, 100, 76, 74]) == (1, 3)
  expect bays_blamed_for([99, 0, 100, 0, 99]) == (2, 2)
  expect bays_blamed_for([100; 12]) == (0, 11)
  expect bays_blamed_for([0, 0, 0, 0, 0, 0, 0, 0, 0, 0, 0, 1, 1000]) == (11, 11)
}

test "a stain of a million liters still has its percents" {
  var huge = stained_by([1])
  (huge.melted_by[0], huge.melted_by[12]) = (750_000_000_000_000_000, 250_000_000_000_000_000)
  expect huge.percents(WarmPatch { first: 0, last: 0 })
    == Percents { patch: 75, attic: 0, weather: 25 }
}
