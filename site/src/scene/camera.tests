import ../rules/slope
import ./profile

type Thickness = Int where 1 <= it <= 60

// The notes and the labels are as large as they get at 1280 by 760.
test "a close-up has room for a pond anywhere on the roof, clear of the notes" (
  side: Side,
  patch: slope.Patch,
  centimeters: Thickness,
  is_narrow: Bool,
) {
  x = profile.patch_x(side, patch)
  sights = [
    Sight { at: vec2(x, plan.roof_y(x) + F32(centimeters) / 100), size: vec2(0.16, 0.13) },
    Sight { at: plan.on_side(side, 4.7, 2.5), size: vec2(0.12, 0.09) },
  ]

  story = Area { left: 0.01, top: 0.02, right: 0.27, bottom: 0.31 }
  ledger = Area { left: 0.78, top: 0.02, right: 0.99, bottom: 0.27 }
  aspect: F32 = if is_narrow { 1 } else { 2 }
  seen = close_up(side, sights, Obstacles { story, ledger, floor: 0.94 }, aspect).camera(aspect)
  for sight in sights {
    foot = (sight.at - seen.top_left) / seen.size
    (left, right, top) =
      (foot.x - sight.size.x / 2, foot.x + sight.size.x / 2, foot.y - sight.size.y)
    expect 0 < foot.x < 1 and 0 < top and foot.y < 0.94
    expect [story, ledger].all(note => right < note.left or left > note.right or top > note.bottom)
  }
}
