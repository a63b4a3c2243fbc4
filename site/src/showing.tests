// Whatever she has done to the roof since the last minute, what's shown is how it stands now.
import shading { vec2 }
import ./homeowner { Homeowner }
import ./labels
import ./rules/house { House }
import ./rules/roof { Roof, Side }
import ./rules/slope { patch_count }
import ./rules/winter { Winter }
import ./scene/camera { Area, Overlay }
import ./scene/leaks
import ./scene/plan
import ./scene/profile
import ./helpers/winters { pass_hours, with_a_bare_middle }

// The dams and their ponds lie on the lowest patches.
type Low = Int where 0 <= it <= 14
type Strokes = Int where 1 <= it <= 7

data Cut { side: Side, from: Low, to: Low, strokes: Strokes }
type Cuts = List<Cut> where it.size <= 6

// Both sides are leaking by then.
fn wednesday() -> Winter {
  var season = Winter(House {})
  pass_hours(edit season, 48)
  expect season.roofs.all(half => half.leaking.sum() > 0)
  season
}

fn make(edit season: Winter, cut: Cut) {
  for _ in 0..cut.strokes {
    for patch in min(cut.from, cut.to)..=max(cut.from, cut.to) { _ = season.chip(cut.side, patch) }
  }
}

fn over_the_overlap(half: Roof, patch: slope.Patch) -> Int {
  overlap = if half.account.is_cracked[patch] { 2_500_000 } else { 7_500_000 }
  half.account.pond_depth(patch) - overlap
}

test "a leak is shown where, and only where, a pond stands over the overlap" (cuts: Cuts) {
  set_time_limit(240s)
  var season = wednesday(), is_any_wet = false
  for cut in cuts { make(edit season, cut) }
  for half in season.roofs {
    is_wet = List.filled_by(patch_count, patch => over_the_overlap(half, patch) > 0)
    for patch, is_seeping in is_wet {
      expect (profile.layers_on(half, patch).leak > 0) == is_seeping
    }

    // Each wet patch has a drip and a puddle, the stain has a drip, and the pail has four parts.
    count = is_wet.count(is_seeping => is_seeping)
    expect leaks.of(half, 0).size == 2 * count + min(count, 1) + 4
    expect labels.at_eave(season, half.side).any(label => label.is_alarming) == (count > 0)
    is_any_wet = is_any_wet or count > 0
  }

  var owner = Homeowner()
  owner.step(season, 0.1)
  expect (owner.chore is :wondering(_)) == is_any_wet
}

test "each stain has a pail, and only the one that's leaking drips and draws her over" {
  set_time_limit(120s)
  var season = with_a_bare_middle()
  while not season.roof(:west).is_leaking() { season.step() }

  // Under the ceiling there's a drip, and four parts to each pail.
  parts = leaks.of(season.roof(:west), 0).filter(part => part.center.y < plan.ceiling_y)
  expect parts.count(part => (part.center.x + 3.24).abs() < 0.02) == 4
  expect parts.count(part => (part.center.x + 1.75).abs() < 0.02) == 5 and parts.size == 9

  var owner = Homeowner()
  owner.step(season, 0.1)
  expect owner.chore is :wondering(x) and (x + 1.75).abs() < 0.02
}

test "the labels for a dam and a pond each point at the thing that they measure" (cuts: Cuts) {
  set_time_limit(240s)
  var season = wednesday()
  for cut in cuts { make(edit season, cut) }
  for half in season.roofs {
    for label in labels.at_eave(season, half.side) {
      (side, patch) = profile.patch_at(label.at.x)
      ice = profile.layers_on(half, patch).ice
      height = label.at.y - plan.roof_y(label.at.x)
      expect side == half.side
      if label.name == "dam" { expect 0 < height < ice and ice >= half.dam_height() / 2 }
      if label.name == "pond" {
        expect height > ice and label.is_alarming == (over_the_overlap(half, patch) > 0)
        expect label.text.ends_with(
          if half.account.is_cracked[patch] { "2.5 cm" } else { "7.5 cm" }
        )
        for other in 0..patch_count {
          if half.account.pond_depth(other) < 500_000 { continue }
          expect over_the_overlap(half, other) <= over_the_overlap(half, patch)
        }
      }
    }
  }
}

type Thickness = Int where 1 <= it <= 60

// The notes and the labels are as large as they get at 1280 by 760.
test "a close-up has room for a pond anywhere on the roof, clear of the notes" (
  side: Side,
  patch: slope.Patch,
  centimeters: Thickness,
  is_narrow: Bool,
) {
  x = profile.patch_x(side, patch)
  sights = [
    camera.Sight { at: vec2(x, plan.roof_y(x) + F32(centimeters) / 100), size: vec2(0.16, 0.13) },
    camera.Sight { at: plan.on_side(side, 4.7, 2.5), size: vec2(0.12, 0.09) },
  ]

  notes: List<Area> = [
    Area { left: 0.01, top: 0.02, right: 0.27, bottom: 0.31 },
    Area { left: 0.78, top: 0.02, right: 0.99, bottom: 0.27 },
  ]

  aspect: F32 = if is_narrow { 1 } else { 2 }
  seen = camera.close_up(side, sights, Overlay { notes, floor: 0.94 }, aspect).camera(aspect)
  for sight in sights {
    foot = (sight.at - seen.top_left) / seen.size
    (left, right, top) =
      (foot.x - sight.size.x / 2, foot.x + sight.size.x / 2, foot.y - sight.size.y)
    expect 0 < foot.x < 1 and 0 < top and foot.y < 0.94
    expect notes.all(note => right < note.left or left > note.right or top > note.bottom)
  }
}
