// Her rake on its way over the whole roof. It's only for show, since the account has all the snow
// on the heaps already.
import ../rules/roof { Side }
import ../rules/slope { patch_count }
import ../rules/winter { Winter }
import ./debris { Debris }
import ./plan { eave_x }
import ./profile { Unswept }

// This is in meters a second.
const speed: F32 = 3

// She pulls the rake from the ridge to the west eave, and then from the ridge to the east one.
// `pulled` is how far it has gone in all.
pub type Sweep { pulled: F32 = 0, pub readonly unswept: Unswept }

// She's about to clear this roof, on which some snow may still be shown from the last time.
pub fn Sweep.new(season: Winter, still_shown: Unswept) -> Sweep {
  var unswept = still_shown
  for half in season.roofs {
    for patch in 0..patch_count {
      unswept[Int(half.side)][patch] += half.account.places[patch].snow
    }
  }

  Sweep { unswept }
}

// Brings down the snow that the rake reaches, and returns how far east the rake is.
pub fn Sweep.pull(edit self, season: Winter, edit falling: Debris, seconds: F32) -> F32 {
  (side, start): (Side, F32) = if @pulled < eave_x { (:west, 0) } else { (:east, eave_x) }
  @pulled = min(@pulled + seconds * speed, start + eave_x)
  from_ridge = @pulled - start
  for patch in 0..patch_count {
    if profile.patch_x(side, patch).abs() <= from_ridge + plan.tool_reach {
      falling.add_raked(season, side, patch, replace(edit @unswept[Int(side)][patch], 0))
    }
  }

  plan.outward(side) * from_ridge
}

pub fn Sweep.is_over(self) -> Bool { @pulled >= 2 * eave_x }
