// The three vents, and the cold air that runs between them under the roof.
import shading { Vec2, fract, random, sin, smoothstep, srgb, vec2 }
import ../rules/house { House, Vent }
import ../rules/roof { Side }
import ./plan { ceiling_y, ridge_y }
import ./shapes { Shape, block, rod }

const paint = srgb(0xf3ede2)
const copper = srgb(0x3f9c8b)
const gap = srgb(0x101a30)
const breeze = srgb(0xa8dcff)

const soffit_x: F32 = plan.siding_x + 0.12

pub fn soffit_of(side: Side) -> Vent {
  if side is :west { :west_soffit } else { :east_soffit }
}

// The ridge vent is in a cupola, which keeps it above the snow.
pub fn center_of(vent: Vent) -> Vec2 {
  match vent {
    :west_soffit => vec2(-soffit_x, ceiling_y + 0.02)
    :ridge => vec2(0, ridge_y + 0.52)
    :east_soffit => vec2(soffit_x, ceiling_y + 0.02)
  }
}

pub fn hardware(home: House) -> List<Shape> {
  var parts = cupola(home.has_open(:ridge))
  for side in Side.all {
    parts.append(soffit(center_of(soffit_of(side)), home.has_open(soffit_of(side))))
  }

  parts
}

fn cupola(is_open: Bool) -> List<Shape> {
  center = center_of(:ridge)
  var parts = [
    block(0, ridge_y - 0.14, 0.3, 0.55, paint * 0.8),
    block(0, ridge_y - 0.14, 0.18, 0.6, gap.mix(breeze, if is_open { 0.06 } else { 0 })),
    block(0, center.y - 0.16, 0.4, 0.32, paint),
    block(0, center.y - 0.12, 0.31, 0.25, gap),
    block(0, center.y + 0.15, 0.58, 0.18, copper, taper: 0.95),
  ].list()

  for k in 0..3 {
    thickness: F32 = if is_open { 0.018 } else { 0.074 }
    parts.push(block(0, center.y - 0.075 + F32(k) * 0.082 - thickness / 2, 0.31, thickness, copper))
  }

  parts
}

// Its slats lie flat when it's shut, and stand on edge when it's open.
fn soffit(center: Vec2, is_open: Bool) -> List<Shape> {
  var parts = [block(center.x, center.y - 0.045, 0.23, 0.09, gap)].list()
  for k in -1..=1 {
    slat = block(center.x + F32(k) * 0.075, center.y - 0.022, 0.082, 0.044, copper * 1.3)
    parts.push(if is_open { Shape { ..slat, half: vec2(0.06, 0.012), angle: 1.2 } } else { slat })
  }

  parts
}

pub fn drafts(home: House, time: F32) -> List<Shape> {
  var streaks = List<Shape>()
  for side in Side.all {
    strength = home.draft(soffit_of(side))
    for k in 0..(strength * 44).to_int_clamped(0, 44) {
      (progress, lane) = (fract(time * 0.2 + F32(k) * 0.618), random(k + 50 * Int(side)))
      (tail, head) = (on_path(side, progress, lane), on_path(side, progress + 0.025, lane))

      // The air is only seen going through a vent that's open.
      entered = if home.has_open(soffit_of(side)) {
        smoothstep(0, 0.05, progress)
      } else {
        smoothstep(0.2, 0.3, progress)
      }

      left = if home.has_open(:ridge) {
        smoothstep(0.98, 0.92, progress)
      } else {
        smoothstep(0.8, 0.7, progress)
      }

      streaks.push(rod(tail, head, 0.009, breeze).faded(entered * left * 0.75))
    }
  }

  streaks
}

// The way from under a soffit to above the ridge. Each `lane` hangs further below the roof.
fn on_path(side: Side, progress: F32, lane: F32) -> Vec2 {
  along = smoothstep(0.06, 0.9, progress)
  x = (soffit_x + (lane - 0.5) * 0.14) * (1 - along)
    + smoothstep(0.92, 1.05, progress) * (0.3 + lane * 0.6)
  sag = 0.2 + lane * sin(along * 3.1) * 0.75
  under_roof = plan.roof_y(soffit_x * (1 - along)) - sag
  below_soffit = smoothstep(0.16, -0.05, progress) * 1.1
  up_cupola = smoothstep(0.84, 0.95, progress) * (0.66 + lane * 0.14)
  plan.on_side(side, x, under_roof - below_soffit + up_cupola)
}
