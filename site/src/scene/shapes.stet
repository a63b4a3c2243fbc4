// Simple flat shapes, from which the furniture, the homeowner and other small things are built.
import gpu
import graphics as g
import shading { Quad, Rgb, Vec2, direction, exp, rgb, smoothstep, vec2, white }
import ./paint
import ./stage { Stage }

pub type Lighting = indoors | outdoors | glowing

// A box with round corners, which is turned by `angle`. `taper` narrows its top, and `blur` softens
// its edge.
pub data Shape {
  center: Vec2,
  half: Vec2,
  color: Rgb,
  rounding: F32 = 0,
  angle: F32 = 0,
  taper: F32 = 0,
  blur: F32 = 0,
  alpha: F32 = 1,
}

// A box that stands on the point (x, y).
pub fn block(
  x: F32,
  y: F32,
  width: F32,
  height: F32,
  color: Rgb,
  rounding: F32 = 0.01,
  taper: F32 = 0,
) -> Shape {
  Shape { center: vec2(x, y + height / 2), half: vec2(width, height) / 2, color, rounding, taper }
}

pub fn disc(center: Vec2, radius: F32, color: Rgb) -> Shape {
  Shape { center, half: vec2(radius, radius), color, rounding: radius }
}

// A line with round ends.
pub fn rod(from: Vec2, to: Vec2, radius: F32, color: Rgb) -> Shape {
  span = to - from
  Shape {
    center: from.mix(to, 0.5),
    half: vec2(span.length() / 2 + radius, radius),
    color,
    rounding: radius,
    angle: span.y.atan2(span.x),
  }
}

// A round patch of haze or light.
pub fn puff(center: Vec2, radius: F32, color: Rgb, alpha: F32) -> Shape {
  Shape { ..disc(center, radius / 2, color), blur: radius, alpha }
}

pub fn Shape.faded(self, alpha: F32) -> Shape { Shape { ..self, alpha: @alpha * alpha } }

// Moves a shape that was built around (0, 0), and mirrors it if `facing` is -1.
pub fn Shape.placed(self, origin: Vec2, facing: F32) -> Shape {
  Shape { ..self, center: origin + @center * vec2(facing, 1), angle: @angle * facing }
}

// The lamp hangs here, and lights the room more as the day goes.
pub const lamp = vec2(-1.5, 2.02)

pub fn indoor_light(at: Vec2, stage: Stage) -> Rgb {
  evening = rgb(0.6, 0.42, 0.3) + rgb(0.75, 0.55, 0.25) * exp(-(at - lamp).length() * 0.7)
  evening.mix(rgb(1, 0.97, 0.92), stage.day * 0.75)
}

// Later shapes cover earlier ones.
pub fn draw(edit pass: g.RenderPass, shapes: [Shape], lighting: Lighting, stage: Stage) {
  if shapes.is_empty() { return }
  pass.draw_quads(
    gpu.Buffer.of(shapes),
    :alpha,
    shape => shape.quad(stage),
    (pixel, shape) => {
      at = pixel.position_2d()
      light = match lighting {
        :indoors => indoor_light(at, stage)
        :outdoors => stage.daylight.mix(white, 0.22)
        :glowing => white
      }

      (shape.color * light).with_alpha(shape.alpha * shape.cover(at, stage))
    },
  )
}

fn Shape.quad(self, stage: Stage) -> Quad {
  Quad.rectangle(@center, (@half + @blur / 2 + stage.pixel) * 2, @angle)
}

fn Shape.cover(self, at: Vec2, stage: Stage) -> F32 {
  local = (at - @center).rotate(direction(-@angle))
  narrowing = @half.x * @taper * (local.y / @half.y + 1) / 2
  outside = paint.outside_box(local, @half - vec2(narrowing, 0), @rounding)
  edge = (@blur + stage.pixel) / 2
  smoothstep(edge, -edge, outside)
}
