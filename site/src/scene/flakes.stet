// Falling snow. The flakes have no state, since the time alone says where each one is.
import gpu
import graphics as g
import shading { Quad, Vec2, fract, random, sin, smoothstep, vec2, white }
import ./stage { Stage }

const most_flakes = 4000

// The flakes wrap around within this much of the world, which is wider than a window is likely to
// be.
const field = vec2(26, 12)

data Flake { at: Vec2, radius: F32 }

// Larger flakes are nearer, so they seem to fall faster.
fn flake(number: Int, time: F32) -> Flake {
  nearness = random(3 * number)
  start = vec2(random(3 * number + 1), random(3 * number + 2))
  drift =
    vec2(0.35, -0.8) * ((0.5 + nearness) * time) + vec2(sin(time * 1.4 + nearness * 80) * 0.12, 0)
  wrapped = (start + drift / field).map(fract)
  Flake { at: (wrapped - vec2(0.5, 0.1)) * field, radius: 0.012 + nearness * nearness * 0.024 }
}

pub fn draw(edit pass: g.RenderPass, stage: Stage) {
  count = (stage.snowing * F32(most_flakes)).to_int_clamped(0, most_flakes)
  if count == 0 { return }
  pass.draw_quads(
    gpu.Buffer.of(List.filled_by(count, number => flake(number, stage.time))),
    :alpha,
    falling => Quad.square(falling.at, falling.radius),
    (pixel, _) => {
      softness = smoothstep(0.5, 0.25, (pixel.uv - 0.5).length())
      stage.daylight.mix(white, 0.6).with_alpha(softness * 0.9)
    },
  )
}
