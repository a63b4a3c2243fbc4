// Building up a pixel from layers. The colors are premultiplied, so draw with :premultiplied.
import gpu
import shading { Quad, Rgb, Rgba, Vec2, abs, fract, vec2 }

// Lays `color` over this much of what's `under` it.
pub fn over(under: Rgba, color: Rgb, amount: F32) -> Rgba { under.mix(color.opaque(), amount) }

// How far a point is outside a box around the origin, which reaches `half` in each direction.
pub fn outside_box(at: Vec2, half: Vec2, rounding: F32 = 0) -> F32 {
  beyond = at.abs() - half + rounding
  beyond.max(Vec2.zero()).length() + min(max(beyond.x, beyond.y), 0) - rounding
}

// How far `x` is from the nearest multiple of `spacing`.
pub fn from_nearest(x: F32, spacing: F32) -> F32 { abs(fract(x / spacing + 0.5) - 0.5) * spacing }

// A single quad between two corners, for a shader that draws one large thing.
pub fn panel(low: Vec2, high: Vec2) -> gpu.Buffer<Quad> {
  half = (high - low) / 2
  gpu.Buffer.of([Quad { center: low + half, across: vec2(half.x, 0), down: vec2(0, half.y) }])
}
