// Drawing the homeowner, and what she's holding.
import shading { Rgb, Vec2, direction, sign, sin, srgb, vec2 }
import ../homeowner { Homeowner }
import ../rules/winter { Winter }
import ./plan
import ./profile
import ./shapes { Shape, block, disc, rod }

const skin = srgb(0xc98a62)
const hair = srgb(0x3a2119)
const sweater = srgb(0x8d3fa8)
const jeans = srgb(0x7fa3d6)
const socks = srgb(0xf6efe0)
const red = srgb(0xe0402f)
const steel = srgb(0xd5dbe4)

// A limb's middle joint and its end.
data Limb { joint: Vec2, end: Vec2 }

// Places are measured from her feet, with x toward where she's facing. `gaze` tips her face up.
data Pose {
  hip: Vec2,
  neck: Vec2,
  far_leg: Limb,
  near_leg: Limb,
  far_arm: Limb,
  near_arm: Limb,
  gaze: F32 = 0,
}

fn limb(joint_x: F32, joint_y: F32, x: F32, y: F32) -> Limb {
  Limb { joint: vec2(joint_x, joint_y), end: vec2(x, y) }
}

// She stands still if `swing` is 0, and it goes from -1 to 1 as she walks.
fn upright(swing: F32) -> Pose {
  Pose {
    hip: vec2(0, 0.74),
    neck: vec2(0, 1.2),
    far_leg: limb(swing * 0.14 + 0.05, 0.38, swing * 0.22 + 0.04, 0.04),
    near_leg: limb(swing * -0.14, 0.38, swing * -0.22 - 0.04, 0.04),
    far_arm: limb(swing * -0.08, 0.92, swing * -0.16 + 0.05, 0.72),
    near_arm: limb(swing * 0.08, 0.92, swing * 0.16 + 0.05, 0.72),
  }
}

const seated = Pose {
  hip: vec2(0, 0.52),
  neck: vec2(-0.05, 0.96),
  far_leg: limb(0.36, 0.54, 0.42, 0.16),
  near_leg: limb(0.33, 0.48, 0.28, 0.08),
  far_arm: limb(0.08, 0.7, 0.24, 0.76),
  near_arm: limb(0.02, 0.66, 0.22, 0.74),
}

fn kneeling(pat: F32) -> Pose {
  Pose {
    hip: vec2(-0.3, 0.36),
    neck: vec2(0.14, 0.46),
    far_leg: limb(-0.16, 0.05, -0.5, 0.05),
    near_leg: limb(-0.26, 0.05, -0.6, 0.05),
    far_arm: limb(0.12, 0.22, 0.18, 0.04),
    near_arm: limb(0.28, 0.3, 0.5, 0.2 + pat * 0.06),
    gaze: -0.4,
  }
}

// Her pose, and whether she faces west (-1) or east (1).
fn stance(owner: Homeowner, time: F32) -> (Pose, F32) {
  still = upright(0)
  match owner.chore {
    :laying(x) => (kneeling(sin(time * 9)), plan.outward(plan.side_of(x)))
    :raking(_) => {
      arms = (limb(0.18, 1.0, 0.36, 1.17), limb(0.02, 0.92, 0.2, 1.08))
      (Pose { ..still, far_arm: arms.0, near_arm: arms.1, gaze: 0.3 }, -sign(owner.at.x))
    }
    _ if owner.heading() != 0 => (upright(sin(time * 9)), owner.heading())
    :resting => (seated, 1)
    :adjusting => (Pose { ..still, near_arm: limb(0.2, 1.02, 0.39, 1.16) }, 1)
    :wondering(x) => {
      scratching = limb(-0.24, 1.26, -0.11, 1.43 + sin(time * 7) * 0.018)
      (
        Pose { ..still, near_arm: scratching, far_arm: limb(0.2, 0.95, 0.08, 0.79), gaze: 0.6 },
        sign(x),
      )
    }
  }
}

pub fn of(owner: Homeowner, season: Winter, time: F32) -> List<Shape> {
  (pose, facing) = stance(owner, time)
  is_dressed_warmly = owner.chore is :raking(_) or season.home.thermostat < 16
  own = body(pose, is_dressed_warmly) + belongings(owner, time)
  placed = own.map(part => part.placed(owner.at, facing))
  all = if owner.chore is :raking(x) {
    ladder(owner.at) + placed + rake(owner.at, x, season)
  } else {
    placed
  }

  thought = if owner.chore is :wondering(_) and owner.heading() == 0 {
    question(owner.at + vec2(facing * -0.36, 1.74 + sin(time * 2) * 0.02))
  } else {
    []
  }

  (all + thought).map(part => part.faded(owner.presence))
}

fn body(pose: Pose, has_hat: Bool) -> List<Shape> {
  shoulder = pose.neck.mix(pose.hip, 0.16)
  jointed(shoulder, pose.far_arm, 0.044, sweater * 0.7, skin)
    + jointed(pose.hip, pose.far_leg, 0.06, jeans * 0.75, socks)
    + jointed(pose.hip, pose.near_leg, 0.06, jeans, socks)
    + [rod(pose.hip.mix(pose.neck, 0.12), pose.hip.mix(pose.neck, 0.76), 0.125, sweater)]
    + head(pose.neck + (pose.neck - pose.hip) * 0.29, pose.gaze, has_hat)
    + jointed(shoulder, pose.near_arm, 0.044, sweater * 1.25, skin)
}

fn jointed(from: Vec2, part: Limb, radius: F32, cloth: Rgb, tip: Rgb) -> List<Shape> {
  [
    rod(from, part.joint, radius * 1.1, cloth),
    rod(part.joint, part.end, radius * 0.9, cloth),
    rod(part.end, part.end + vec2(radius * 0.6, 0), 0.04, tip),
  ]
}

fn head(center: Vec2, gaze: F32, has_hat: Bool) -> List<Shape> {
  ahead = direction(gaze)
  bare = [
    disc(center + vec2(-0.15, 0.07).rotate(ahead), 0.066, hair),
    disc(center + vec2(-0.02, 0.02).rotate(ahead), 0.135, hair),
    disc(center + vec2(0.03, -0.02).rotate(ahead), 0.105, skin),
    disc(center + vec2(0.13, -0.02).rotate(ahead), 0.02, skin),
    disc(center + vec2(0.05, -0.05).rotate(ahead), 0.024, skin.mix(red, 0.35)),
    disc(center + vec2(0.08, 0.01).rotate(ahead), 0.014, hair),
  ].list()

  if not has_hat { return bare }
  bare + [
    rod(
      center + vec2(-0.06, 0.1).rotate(ahead),
      center + vec2(0.04, 0.11).rotate(ahead),
      0.075,
      red,
    ),
    disc(center + vec2(-0.02, 0.21).rotate(ahead), 0.04, socks),
    rod(center + vec2(-0.07, -0.13), center + vec2(0.07, -0.14), 0.04, red),
  ]
}

// She has a mug of tea while she rests.
fn belongings(owner: Homeowner, time: F32) -> List<Shape> {
  if owner.chore is not :resting or owner.heading() != 0 { return [] }
  steam = shapes.puff(vec2(0.29 + sin(time * 2) * 0.015, 0.93), 0.09, socks, 0.6)
  [block(0.29, 0.73, 0.085, 0.11, red, rounding: 0.02), steam]
}

fn question(center: Vec2) -> List<Shape> {
  var parts = [disc(center, 0.15, socks), disc(center - vec2(0, 0.085), 0.017, hair)].list()
  hook = List.filled_by(7, k => center + vec2(0, 0.045) + direction(2.9 - F32(k) * 0.7) * 0.048)
    + [center - vec2(0, 0.035)]
  for k in 1..hook.size { parts.push(rod(hook[k - 1], hook[k], 0.013, hair)) }
  parts
}

fn ladder(feet: Vec2) -> List<Shape> {
  wood = srgb(0xd9a35c)
  var parts =
    [block(feet.x - 0.15, 0.1, 0.04, 2.9, wood), block(feet.x + 0.15, 0.1, 0.04, 2.9, wood)].list()
  for rung in -1..8 {
    parts.push(block(feet.x, feet.y - 0.035 - F32(rung) * 0.29, 0.3, 0.035, wood * 0.8))
  }

  parts
}

fn rake(feet: Vec2, x: F32, season: Winter) -> List<Shape> {
  blade = vec2(x, profile.surface_y(season, x))
  (hands, top) = (feet + vec2(feet.x * -0.055, 1.12), blade + vec2(0, 0.26))
  [
    rod(hands + (hands - top).normalize_or_zero() * 0.4, top, 0.014, steel),
    rod(blade, top, 0.024, red),
  ]
}
