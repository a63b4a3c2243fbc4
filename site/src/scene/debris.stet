// Things on their way to the ground. They're only for show, since the account has them there
// already.
import shading { Vec2, exp, fract, random, vec2 }
import ../rules/heat
import ../rules/icicles { Fall }
import ../rules/parcel { Mass }
import ../rules/roof { Side }
import ../rules/slope { Patch }
import ../rules/winter { Winter }
import ./eaves { Spike }
import ./land { snow_shade, snow_white }
import ./plan
import ./profile
import ./roofing { bright_water, pale_ice }
import ./shapes { Shape }

// Things fall a little slowly, so that the eye can follow them.
const gravity: F32 = 6

type Kind = drop | splash | icicle | shard | clod

// `at` is a piece's lowest point, and `size` is an icicle's length or anything else's radius.
data Piece { kind: Kind, at: Vec2, velocity: Vec2 = Vec2.zero(), size: F32 }

pub type Debris { pieces: List<Piece> = [], seed: Int = 0 }

pub fn Debris.new() -> Debris { Debris {} }

pub fn Debris.add_fall(edit self, side: Side, fall: Fall) {
  @pieces.push(match fall {
    :drip(icicle, length) => Piece {
      kind: :drop,
      at: eaves.root_of(side, icicle) - vec2(0, length),
      size: 0.013,
    }
    :broken(icicle, length) => Piece {
      kind: :icicle,
      at: eaves.root_of(side, icicle) - vec2(0, length),
      size: length,
    }
  })
}

pub fn Debris.add_raked(edit self, season: Winter, side: Side, patch: Patch, snow: Mass) {
  (x, depth) = (profile.patch_x(side, patch), heat.snow_depth(snow))
  if depth > 0.01 {
    @add_clods(vec2(x, profile.surface_y(season, x) + depth / 2), depth)
  }
}

// Snow that's been raked from this place and to this depth.
fn Debris.add_clods(edit self, at: Vec2, depth: F32) {
  @burst(:clod, at, (depth * 10).ceil().to_int_clamped(0, 5), 0.03 + depth * 0.09, 1.2)
}

pub fn Debris.add_chips(edit self, at: Vec2) { @burst(:shard, at, 2, 0.025, 1.8) }

pub fn Debris.step(edit self, season: Winter, seconds: F32) {
  for edit piece in @pieces {
    was_over_roof = piece.kind is :clod | :shard and piece.at.y >= plan.roof_y(piece.at.x)
    piece.velocity.y -= gravity * seconds

    // Loose snow soon loses its way in the air, and so it lands on the heap.
    if piece.at.x.abs() > plan.eave_x and piece.kind is :clod {
      piece.velocity.x *= exp(-8 * seconds)
    }

    piece.at += piece.velocity * seconds
    if was_over_roof { piece.slide(season, seconds) }
  }

  landed = @pieces.filter(piece => piece.has_landed(season))
  @pieces.retain(piece => not piece.has_landed(season))
  for piece in landed {
    at = vec2(piece.at.x, eaves.ground_y(season, piece.at.x))
    if piece.kind is :drop { @burst(:splash, at, 2, 0.008, 1) }
    if piece.kind is :icicle { @burst(:shard, at, 16, 0.02 + piece.size * 0.015, 2.8) }
  }
}

// A piece that's on the roof rides down its surface, and gathers speed.
fn Piece.slide(edit self, season: Winter, seconds: F32) {
  surface = profile.surface_y(season, @at.x)
  if @at.x.abs() > plan.eave_x or @at.y > surface { return }
  speed = min(max(@velocity.x.abs(), 1.2) + seconds * gravity, 2.4)
  @velocity = vec2(if @at.x < 0 { -speed } else { speed }, -speed * plan.pitch * 1.5)
  @at.y = surface
}

fn Piece.has_landed(self, season: Winter) -> Bool {
  @velocity.y < 0 and @at.y < eaves.ground_y(season, @at.x)
}

fn Debris.chance(edit self) -> F32 {
  @seed += 1
  random(@seed)
}

// Throws some pieces up and out from a point.
fn Debris.burst(edit self, kind: Kind, at: Vec2, count: Int, size: F32, speed: F32) {
  for _ in 0..count {
    velocity = vec2(@chance() - 0.5, 0.3 + @chance() * 0.7) * speed
    @pieces.push(Piece { kind, at, velocity, size: size * (0.6 + @chance() * 0.8) })
  }
}

// Whole icicles are drawn as they were while they hung.
pub fn Debris.spikes(self) -> List<Spike> {
  @pieces
    .filter(piece => piece.kind is :icicle)
    .map(piece => Spike { root: piece.at + vec2(0, piece.size), length: piece.size })
}

pub fn Debris.shapes(self) -> List<Shape> { @pieces.filter_map(piece => piece.shape()) }

fn Piece.shape(self) -> Shape? {
  match @kind {
    :drop | :splash => shapes.rod(@at, @at - @velocity * 0.018, @size, bright_water)
    :shard => Shape {
      center: @at,
      half: vec2(0.6, 1.4) * @size,
      color: pale_ice.mix(bright_water, 0.4),
      angle: @at.x * 25,
      taper: 0.9,
    }
    :clod => shapes.disc(
      @at + vec2(0, @size / 2),
      @size,
      snow_white.mix(snow_shade, fract(@size * 900) * 0.7),
    )
    :icicle => none
  }
}
