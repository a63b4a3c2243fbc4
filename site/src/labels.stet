// The measurements that are pinned to an eave, in a close-up.
import shading { Vec2, vec2 }
import ./readings
import ./rules/heat
import ./rules/icicles
import ./rules/roof { Roof, Side }
import ./rules/slope { Patch, icicle_count, millimeter, patch_count }
import ./rules/winter { Winter }
import ./scene/plan
import ./scene/profile

// A label stands above the place that it's about, on a short stem, or a longer one if it's raised.
pub data Label {
  key name: Text,
  text: Text,
  at: Vec2,
  is_alarming: Bool = false,
  is_raised: Bool = false,
}

pub fn at_eave(season: Winter, side: Side) -> List<Label> {
  half = season.roof(side)
  attic_air = season.loft.air[roof.column_under(side, 25)]
  (on_dam, on_pond) = (dam(half), pond(half))
  [
    some(Label {
      name: "attic",
      text: "Attic {readings.degrees(attic_air)}",
      at: plan.on_side(side, 2.05, 2.95),
    }),
    on_dam.map(label => label.clear_of(on_pond)),
    on_pond.map(label => label.clear_of(on_dam)),
    longest_icicle(half),
  ].filter_map(label => label)
}

// A pond in a hole in the dam is right beside the dam's label, so the higher of the two is raised.
fn Label.clear_of(self, other: Label?) -> Label {
  is_raised = other is some(near) and (@at.x - near.at.x).abs() < 0.55 and @at.y > near.at.y
  Label { ..self, is_raised }
}

fn on_roof(side: Side, patch: Patch, height: F32) -> Vec2 {
  x = profile.patch_x(side, patch)
  vec2(x, plan.roof_y(x) + height)
}

// It stands on thick ice, as near as it can to the middle of the overhang, to leave room for the
// pond's label.
fn dam(half: Roof) -> Label? {
  height = half.dam_height()
  if height < 0.01 { return none }
  ice = half.account.places[..patch_count].map(cover => heat.depth(cover.ice))
  thick = List.filled_by(patch_count, patch => patch).filter(patch => ice[patch] >= height / 2)
  patch = thick.min_by(other => (other - 4).abs()) else panic("some patch has the greatest height")
  Label {
    name: "dam",
    text: "Ice dam up to {readings.centimeters(height)}",
    at: on_roof(half.side, patch, ice[patch] / 2),
  }
}

// A shallow pond on cracked shingles may matter more than a deep one beside it.
fn pond(half: Roof) -> Label? {
  depths = List.filled_by(patch_count, patch => half.account.pond_depth(patch))
  ponded =
    List.filled_by(patch_count, patch => patch).filter(patch => depths[patch] >= 5 * millimeter)
  patch = try ponded.max_by(other => half.excess(other))
  overlap = readings.centimeters(heat.depth(half.account.overlap(patch)))
  Label {
    name: "pond",
    text: "Pond {readings.centimeters(heat.depth(depths[patch]))}, overlap {overlap}",
    at: on_roof(half.side, patch, heat.depth(half.account.places[patch].ice + depths[patch])),
    is_alarming: half.is_leaking(),
  }
}

fn longest_icicle(half: Roof) -> Label? {
  longest = try List.filled_by(icicle_count, icicle => icicles.length(half.account, icicle)).max()
  if longest < 0.01 { return none }
  Label {
    name: "icicle",
    text: "Icicles up to {readings.centimeters(longest)}",
    at: plan.on_side(half.side, plan.eave_x + 0.1, 2.5),
  }
}
