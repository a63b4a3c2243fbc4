// Things on their way to the ground. They're only for show, since the account has them there
// already.
import shading { Vec2, random, vec2 }
import ../rules/icicles { Fall }
import ../rules/roof { Side }
import ../rules/winter { Winter }
import ./eaves { Spike }
import ./roofing { bright_water, pale_ice }
import ./shapes { Shape }

// Things fall a little slowly, so that the eye can follow them.
const gravity: F32 = 6

type Kind = drop | splash | icicle | shard

// `at` is a piece's lowest point, and `size` is an icicle's length or anything else's radius.
data Piece { kind: Kind, at: Vec2, velocity: Vec2 = Vec2.zero(), size: F32 }

pub type Debris { pieces: List<Piece> = [], seed: Int = 0 }

pub fn Debris.new() -> Debris { Debris {} }

pub fn Debris.add_fall(edit self, side: Side, fall: Fall) {
  @pieces.push(match fall {
    :drip(icicle, length) => Piece {
      kind: :drop,
      at: eaves.root_of(side, icicle) - vec2(0, length),
      size: 0.013,
    }
    :broken(icicle, length) => Piece {
      kind: :icicle,
      at: eaves.root_of(side, icicle) - vec2(0, length),
      size: length,
    }
  })
}

pub fn Debris.step(edit self, season: Winter, seconds: F32) {
  for edit piece in @pieces {
    piece.velocity.y -= gravity * seconds
    piece.at += piece.velocity * seconds
  }

  landed = @pieces.filter(piece => piece.has_landed(season))
  @pieces.retain(piece => not piece.has_landed(season))
  for piece in landed {
    at = vec2(piece.at.x, eaves.ground_y(season, piece.at.x))
    if piece.kind is :drop { @burst(:splash, at, 2, 0.008, 1) }
    if piece.kind is :icicle { @burst(:shard, at, 16, 0.02 + piece.size * 0.015, 2.8) }
  }
}

fn Piece.has_landed(self, season: Winter) -> Bool {
  @velocity.y < 0 and @at.y < eaves.ground_y(season, @at.x)
}

fn Debris.chance(edit self) -> F32 {
  @seed += 1
  random(@seed)
}

// Throws some pieces up and out from a point.
fn Debris.burst(edit self, kind: Kind, at: Vec2, count: Int, size: F32, speed: F32) {
  for _ in 0..count {
    velocity = vec2(@chance() - 0.5, 0.3 + @chance() * 0.7) * speed
    @pieces.push(Piece { kind, at, velocity, size: size * (0.6 + @chance() * 0.8) })
  }
}

// Whole icicles are drawn as they were while they hung.
pub fn Debris.spikes(self) -> List<Spike> {
  @pieces
    .filter(piece => piece.kind is :icicle)
    .map(piece => Spike { root: piece.at + vec2(0, piece.size), length: piece.size })
}

pub fn Debris.shapes(self) -> List<Shape> { @pieces.filter_map(piece => piece.shape()) }

fn Piece.shape(self) -> Shape? {
  match @kind {
    :drop | :splash => shapes.rod(@at, @at - @velocity * 0.018, @size, bright_water)
    :shard => Shape {
      center: @at,
      half: vec2(0.6, 1.4) * @size,
      color: pale_ice.mix(bright_water, 0.4),
      angle: @at.x * 25,
      taper: 0.9,
    }
    :icicle => none
  }
}
