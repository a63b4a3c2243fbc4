// The answer to a touched stain. The picture dims, except for the stain, the warm patch that
// supplied it, and the way that the water took between them.
import graphics as g
import shading { Rgba, Vec2, abs, exp, fract, rgb, smoothstep, srgb, vec2 }
import ../rules/stains { Stain }
import ./loft
import ./paint
import ./plan { ceiling_y, roof_y }
import ./room { Blot }
import ./shapes { Shape }
import ./stage { Stage }

const gloom = rgb(0.004, 0.016, 0.075)
const gold = srgb(0xffd24a)
const aqua = srgb(0x8fe6ff)

// `west` and `east` are the ends of the warm patch, and `strength` fades the whole thing in and
// out.
data Spotlight { west: F32, east: F32, blot: Blot, strength: F32 }

pub fn draw(edit pass: g.RenderPass, stain: Stain, strength: F32, stage: Stage) {
  patch = stain.warm_patch() else return
  spot = Spotlight {
    west: loft.bay_x(patch.first) - loft.bay_width / 2,
    east: loft.bay_x(patch.last) + loft.bay_width / 2,
    blot: room.blot_of(stain),
    strength,
  }

  pass.fill_with_alpha(:premultiplied, pixel => spot.color_at(pixel.position_2d(), stage))
  shapes.draw(edit pass, spot.trail(stage.time), :glowing, stage)
}

fn Spotlight.middle(self) -> F32 { (@west + @east) / 2 }

fn Spotlight.color_at(self, at: Vec2, stage: Stage) -> Rgba {
  (above_roof, stain_x) = (at.y - roof_y(at.x), @blot.center.x)
  outside_patch = max(max(@west - at.x, at.x - @east), max(ceiling_y - at.y, above_roof - 0.1))
  beside_trail = abs(at.x - (@middle() + stain_x) / 2) - abs(@middle() - stain_x) / 2 - 0.3
  outside_trail = max(beside_trail, abs(above_roof - 0.05) - 0.12)
  outside_stain = @blot.offset_of(at).length() - @blot.radius
  dimness = smoothstep(0, 0.3, min(outside_patch, min(outside_trail, outside_stain))) * 0.72

  pulse = 0.8 + 0.2 * (stage.time * 3).sin()
  glow = exp(-abs(outside_patch) * 12) * 0.4 + stage.cover(outside_patch) * 0.2
  dimmed = paint.over(gloom.opaque() * dimness, gold, stage.line(outside_patch, 0.025))
  (dimmed + (gold * (glow * pulse)).with_alpha(0)) * @strength
}

// Beads rise as heat from the ceiling, run down the roof as water, and drop to the stain.
fn Spotlight.trail(self, time: F32) -> List<Shape> {
  stain = @blot.center
  (melts, leaks) =
    (vec2(@middle(), roof_y(@middle()) + 0.03), vec2(stain.x, roof_y(stain.x) + 0.03))
  legs = [(vec2(@middle(), ceiling_y), melts, gold), (melts, leaks, aqua), (leaks, stain, aqua)]
  var beads = List<Shape>()
  for (from, to, color) in legs {
    count = ((to - from).length() / 0.17).to_int_clamped(1, 40)
    for k in 0..count {
      at = from.mix(to, (F32(k) + fract(time * 2.5)) / F32(count))
      beads.push(shapes.disc(at, 0.045, gloom).faded(@strength * 0.8))
      beads.push(shapes.disc(at, 0.032, color).faded(@strength))
    }
  }

  beads
}
