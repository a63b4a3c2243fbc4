// Whatever she has done to the roof since the last minute, what's shown is how it stands now.
import ../helpers/cuts { Cuts, after_cuts, over_the_overlap }
import ../helpers/winters { with_a_bare_middle }
import ../homeowner { Homeowner }
import ../labels
import ./profile

test "a leak is shown where, and only where, a pond stands over the overlap" (cuts: Cuts) {
  set_time_limit(240s)
  season = after_cuts(cuts)
  var is_any_wet = false
  for half in season.roofs {
    is_wet = List.filled_by(patch_count, patch => over_the_overlap(half, patch) > 0)
    for patch, is_seeping in is_wet {
      expect (profile.layers_on(half, patch).leak > 0) == is_seeping
    }

    // Each wet patch has a drip and a puddle, the stain has a drip, and the pail has four parts.
    count = is_wet.count(is_seeping => is_seeping)
    expect of(half, 0).size == 2 * count + min(count, 1) + 4
    expect labels.at_eave(season, half.side).any(label => label.is_alarming) == (count > 0)
    is_any_wet = is_any_wet or count > 0
  }

  var owner = Homeowner()
  owner.step(season, 0.1)
  expect (owner.chore is :wondering(_)) == is_any_wet
}

test "each stain has a pail, and only the one that's leaking drips and draws her over" {
  set_time_limit(120s)
  var season = with_a_bare_middle()
  while not season.roof(:west).is_leaking() { season.step() }

  // Under the ceiling there's a drip, and four parts to each pail.
  parts = of(season.roof(:west), 0).filter(part => part.center.y < plan.ceiling_y)
  expect parts.count(part => (part.center.x + 3.24).abs() < 0.02) == 4
  expect parts.count(part => (part.center.x + 1.75).abs() < 0.02) == 5 and parts.size == 9

  var owner = Homeowner()
  owner.step(season, 0.1)
  expect owner.chore is :wondering(x) and (x + 1.75).abs() < 0.02
}
