test "a stain has the shares of the water that leaked, and not of the water that ran past" {
  var origins = Origins()
  origins.melt(12, 1, 100, 100)
  origins.melt(13, 4, 500, 500)
  origins.melt(20, 5, 900, 900)
  origins.flow(13, 12, 300, 400)
  origins.leak(12, 40, 40)
  expect (origins.stain[1], origins.stain[4], origins.stain[5]) == (0.25, 0.75, 0)
  expect origins.warm_patch() == WarmPatch { first: 4, last: 4, share: 0.75 }
}

test "there's no warm patch to blame for a dry ceiling, or for the thaw's own water" {
  var origins = Origins()
  expect origins.warm_patch() is none
  origins.melt(12, weather, 100, 100)
  origins.leak(12, 10, 10)
  expect origins.warm_patch() is none
}

// A stain with so many milligrams from each bay.
fn stained_by(masses: [Mass]) -> Origins {
  var origins = Origins(), total = 0
  for origin, mass in masses {
    total += mass
    origins.melt(12, origin, mass, total)
  }

  origins.leak(12, total, total)
  origins
}

fn outlined(masses: [Mass]) -> (Int, Int)? {
  stained_by(masses).warm_patch().map(found => (found.first, found.last))
}

test "a warm patch takes in the neighbors that gave over three quarters as much, up to a gap" {
  expect outlined([74, 76, 100, 76, 74]) == (1, 3)
  expect outlined([99, 0, 100, 0, 99]) == (2, 2)
  expect outlined([100; 12]) == (0, 11)
  expect outlined([0, 0, 0, 0, 0, 0, 0, 0, 0, 0, 0, 1, 1000]) == (11, 11)
}
