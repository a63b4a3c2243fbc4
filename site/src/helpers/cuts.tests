// Leaking roofs whose dams have just been cut into, with no minute gone by since.
import ../rules/house { House }
import ../rules/roof { Roof, Side }
import ../rules/slope { Patch }
import ../rules/winter { Winter }
import ./winters { pass_hours }

// The dams and their ponds lie on the lowest patches.
type Low = Int where 0 <= it <= 14
type Strokes = Int where 1 <= it <= 7

pub data Cut { side: Side, from: Low, to: Low, strokes: Strokes }
pub type Cuts = List<Cut> where it.size <= 6

// Both sides are leaking by Wednesday, which is when she makes the cuts.
pub fn after_cuts(cuts: Cuts) -> Winter {
  var season = Winter(House {})
  pass_hours(edit season, 48)
  expect season.roofs.all(half => half.leaking.sum() > 0)
  for cut in cuts {
    for _ in 0..cut.strokes {
      for patch in min(cut.from, cut.to)..=max(cut.from, cut.to) {
        _ = season.chip(cut.side, patch)
      }
    }
  }

  season
}

pub fn over_the_overlap(half: Roof, patch: Patch) -> Int {
  overlap = if half.account.is_cracked[patch] { 2_500_000 } else { 7_500_000 }
  half.account.pond_depth(patch) - overlap
}
