// The part of the world that's in the picture.
import shading { Camera2d, Vec2, vec2 }
import ../rules/roof { Side }
import ./plan

// A rectangle that has to be in view. The picture shows more, if its shape is different.
pub data Framing { center: Vec2, size: Vec2 }

pub const whole_house = Framing { center: vec2(0, 2.95), size: vec2(10.6, 6.7) }

// A close-up of one eave, or else the whole house.
pub fn framing_of(close_up: Side?) -> Framing {
  side = close_up else return whole_house
  Framing { center: plan.on_side(side, 3.5, 2.76), size: vec2(3.7, 3.15) }
}

// Eases a part of the way, and stops once what's left would be too little to see.
pub fn Framing.toward(self, goal: Framing, part: F32) -> Framing {
  if (goal.center - @center).length() + (goal.size - @size).length() < 0.01 { return goal }
  Framing { center: @center.mix(goal.center, part), size: @size.mix(goal.size, part) }
}

// `aspect` is the picture's width over its height. Most of any spare height goes to the sky. The
// camera's own height is negative, since y runs up.
pub fn Framing.camera(self, aspect: F32) -> Camera2d {
  height = max(@size.y, @size.x / aspect)
  top = @center.y + @size.y / 2 + (height - @size.y) * 0.75
  Camera2d {
    top_left: vec2(@center.x - height * aspect / 2, top),
    size: vec2(height * aspect, -height),
  }
}
