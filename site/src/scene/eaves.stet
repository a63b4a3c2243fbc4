// The icicles, the drops that run down them, and the heaps on the ground below.
import gpu
import graphics as g
import shading {
  Quad, Rgba, Vec2, abs, exp, noise, saturate, sin, smoothstep, sqrt, transparent, vec2, white,
}
import ../rules/icicles
import ../rules/roof { Roof, Side }
import ../rules/slope { Icicle, icicle_count }
import ../rules/winter { Winter }
import ./land { snow_shade, snow_white }
import ./paint { over }
import ./plan { ceiling_y, eave_x }
import ./profile { Unswept }
import ./roofing { bright_water, deep_ice, pale_ice, water }
import ./stage { Stage }

const spacing: F32 = 0.088

// Where an icicle hangs from.
pub fn root_of(side: Side, icicle: Icicle) -> Vec2 {
  plan.on_side(side, eave_x + 0.05 - F32(icicle) * spacing, ceiling_y + 0.01)
}

// `drop` is how far down it a drop has run, and `drop_size` is 0 if there's none.
pub data Spike { root: Vec2, length: F32, drop: F32 = 0, drop_size: F32 = 0 }

// `ahead` is how much of the next minute has gone by, so that the drops run smoothly.
pub fn spikes(season: Winter, ahead: F32) -> List<Spike> {
  var found = List<Spike>()
  for half in season.roofs {
    for icicle in reverse 0..icicle_count {
      var spike = Spike {
        root: root_of(half.side, icicle),
        length: icicles.length(half.account, icicle),
      }

      if half.fringe.drops[icicle] is some(run) {
        reached = run + ahead * icicles.running_speed
        spike.drop = min(max(reached, 0), spike.length)
        spike.drop_size = 0.019 * smoothstep(-0.2, 0, reached)
      }

      found.push(spike)
    }
  }

  found
}

pub fn draw_icicles(edit pass: g.RenderPass, hanging: [Spike], stage: Stage) {
  pass.draw_quads(
    gpu.Buffer.of(hanging),
    :premultiplied,
    spike => Quad.rectangle(
      spike.root - vec2(0, spike.length / 2 + 0.02),
      vec2(0.2, spike.length + 0.06),
      0,
    ),
    (pixel, spike) => spike.color_at(pixel.position_2d(), stage),
  )
}

// An icicle is a rippled cone, which flares where it joins the eave.
fn Spike.radius(self, down: F32) -> F32 {
  left = saturate(1 - down / max(@length, 0.001))
  girth = min(0.012 + sqrt(@length) * 0.034, @length)
  ripples = 1 + sin(down * 62 + noise(vec2(@root.x * 40, down * 7)) * 6) * 0.09
  girth * (left * ripples + exp(-max(down, 0) * 22) * 0.6) + 0.003
}

fn Spike.color_at(self, at: Vec2, stage: Stage) -> Rgba {
  (across, down) = (at.x - @root.x, @root.y - at.y)
  radius = @radius(down)
  sideways = across / radius
  glint =
    smoothstep(0.4, 0.1, abs(sideways + 0.35)) * (0.5 + noise(vec2(@root.x * 9, down * 9)) * 0.5)
  ice = pale_ice.mix(deep_ice, smoothstep(-0.4, 0.9, sideways)).mix(white, glint)
  light = roofing.light(stage).mix(white, 0.3)
  solid = stage.cover(max(abs(across) - radius, down - @length)) * saturate(@length * 200)

  from_drop = vec2(across, (down - @drop - 0.008) * 0.7)
  wet = water
    .mix(bright_water, 0.35)
    .mix(white, smoothstep(0.009, 0.003, (from_drop + 0.005).length()))
  drop = stage.cover(from_drop.length() - @drop_size) * saturate(@drop_size * 200)
  over(over(transparent, ice * light, solid * 0.95), wet, drop)
}

// The heap stands under the icicles, and its sides slope as loose snow does.
const heap_x: F32 = eave_x - 0.05

// Snow that's still drawn on the roof is left off the heap, though the heap may have thawed since.
fn heap_height(half: Roof, unswept: Unswept = profile.all_swept) -> F32 {
  landed = max(half.account.places[slope.heap].total() - unswept[Int(half.side)].sum(), 0)
  min(sqrt(F32(landed) / 1_000_000) * 0.03, 0.9)
}

fn bank_y(x: F32, heap: F32) -> F32 {
  mound = heap * exp(-((abs(x) - heap_x) / (0.3 + heap * 0.45)).powi(2))
  0.04 + noise(vec2(x * 0.9, 6.5)) * 0.12 + mound * (0.9 + noise(vec2(x * 7, 0.5)) * 0.14)
}

// The height at which a falling thing lands.
pub fn ground_y(season: Winter, x: F32) -> F32 {
  bank_y(x, heap_height(season.roof(plan.side_of(x))))
}

// A bank of snow runs along the front of the house, and rises into a heap at each end.
pub fn draw_heaps(edit pass: g.RenderPass, season: Winter, unswept: Unswept, stage: Stage) {
  (west, east) =
    (heap_height(season.roof(:west), unswept), heap_height(season.roof(:east), unswept))
  pass.draw_quads(
    paint.panel(vec2(-7, -0.2), vec2(7, 1.3)),
    :alpha,
    quad => quad,
    (pixel, _) => {
      at = pixel.position_2d()
      below_top = bank_y(at.x, if at.x < 0 { west } else { east }) - at.y
      clods =
        smoothstep(0, 0.3, below_top) * smoothstep(0.05, 0.3, at.y) * (0.5 + noise(at * 6) * 0.5)
      snow = snow_white.mix(snow_shade, clods * 0.6) * land.yard_light(at, stage)
      snow.with_alpha(
        stage.cover(-below_top) * smoothstep(-0.2, -0.02, at.y) * smoothstep(7, 6, abs(at.x))
      )
    },
  )
}
