// The measurements that are pinned to an eave, in a close-up.
import shading { Vec2, vec2 }
import ./readings
import ./rules/heat
import ./rules/icicles
import ./rules/roof { Roof, Side }
import ./rules/slope { Patch, icicle_count, patch_count }
import ./rules/winter { Winter }
import ./scene/camera { Sight }
import ./scene/plan
import ./scene/ponds
import ./scene/profile

// A close-up has at most one label about each of these.
pub type Subject = attic | dam | pond | icicle

// How much of the picture each label took up when it was last drawn, with its stem.
pub type Sizes = Map<Subject, Vec2>

// A label stands above the place that it's about, on a short stem, or a longer one if it's raised.
pub data Label {
  key subject: Subject,
  text: Text,
  at: Vec2,
  is_alarming: Bool = false,
  is_raised: Bool = false,
}

// The attic's label gives the air under this patch, whose middle is 2.05 m from the ridge.
const attic_patch = 25
const mid_overhang_patch = 4

// Two labels would meet if their stems were fewer meters apart than this.
const crowding_distance: F32 = 0.55

// A dam or an icicle has no label until it measures this many meters.
const least_ice: F32 = 0.01

pub fn at_eave(season: Winter, side: Side) -> List<Label> {
  half = season.roof(side)
  attic_air = season.loft.air[roof.column_under(side, attic_patch)]
  (on_dam, on_pond) = (dam(half), pond(half))
  [
    some(Label {
      subject: :attic,
      text: "Attic {readings.degrees(attic_air)}",
      at: plan.on_side(side, 2.05, 2.95),
    }),
    on_dam.map(label => label.clear_of(on_pond)),
    on_pond.map(label => label.clear_of(on_dam)),
    longest_icicle(half),
  ].filter_map(label => label)
}

// What a close-up has to show: the eave, each label, and the measured pond from shore to shore.
pub fn sights(season: Winter, side: Side, label_sizes: Sizes) -> List<Sight> {
  pins = at_eave(season, side)
    .map(label => Sight { at: label.at, size: label_sizes.get(label.subject) else vec2(0, 0) })
  pins + ([under_eave(side)] + shores(season.roof(side))).map(at => Sight { at })
}

// A pond in a hole in the dam is right beside the dam's label, so the higher of the two is raised.
fn Label.clear_of(self, other: Label?) -> Label {
  is_raised =
    other is some(near) and (@at.x - near.at.x).abs() < crowding_distance and @at.y > near.at.y
  Label { ..self, is_raised }
}

fn on_roof(side: Side, patch: Patch, height: F32) -> Vec2 {
  x = profile.patch_x(side, patch)
  vec2(x, plan.roof_y(x) + height)
}

// It stands on thick ice, as near as it can to the middle of the overhang, to leave room for the
// pond's label.
fn dam(half: Roof) -> Label? {
  height = half.dam_height()
  if height < least_ice { return none }
  ice = half.account.places[..patch_count].map(cover => heat.depth(cover.ice))
  thick = List.filled_by(patch_count, patch => patch).filter(patch => ice[patch] >= height / 2)
  patch = thick.min_by(other => (other - mid_overhang_patch).abs())
    else panic("some patch has the greatest height")
  Label {
    subject: :dam,
    text: "Ice dam up to {readings.centimeters(height)}",
    at: on_roof(half.side, patch, ice[patch] / 2),
  }
}

fn is_ponded(half: Roof, patch: Patch) -> Bool {
  half.account.pond_depth(patch) >= ponds.labeled_from
}

// A shallow pond on cracked shingles may matter more than a deep one beside it.
fn measured_patch(half: Roof) -> Patch? {
  ponded = List.filled_by(patch_count, patch => patch).filter(patch => is_ponded(half, patch))
  try ponded.max_by(patch => half.excess(patch))
}

fn on_water(half: Roof, patch: Patch) -> Vec2 {
  on_roof(
    half.side,
    patch,
    heat.depth(half.account.places[patch].ice + half.account.pond_depth(patch)),
  )
}

// The two ends of the measured pond's surface, which reaches a little past its last patches.
fn shores(half: Roof) -> List<Vec2> {
  patch = measured_patch(half) else return []
  var low = patch, high = patch
  while low > 0 and is_ponded(half, low - 1) { low -= 1 }
  while high < patch_count - 1 and is_ponded(half, high + 1) { high += 1 }
  beyond = plan.on_side(half.side, plan.patch_width, 0)
  [on_water(half, low) + beyond, on_water(half, high) - beyond]
}

fn pond(half: Roof) -> Label? {
  patch = try measured_patch(half)
  overlap = readings.centimeters(heat.depth(half.account.overlap(patch)))
  Label {
    subject: :pond,
    text: "Pond {readings.centimeters(heat.depth(half.account.pond_depth(patch)))}, overlap {overlap}",
    at: on_water(half, patch),
    is_alarming: half.is_leaking(),
  }
}

fn under_eave(side: Side) -> Vec2 { plan.on_side(side, plan.eave_x + 0.1, 2.5) }

fn longest_icicle(half: Roof) -> Label? {
  longest = try List.filled_by(icicle_count, icicle => icicles.length(half.account, icicle)).max()
  if longest < least_ice { return none }
  Label {
    subject: :icicle,
    text: "Icicles up to {readings.centimeters(longest)}",
    at: under_eave(half.side),
  }
}
