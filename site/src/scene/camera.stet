// The part of the world that's in the picture.
import shading { Camera2d, Vec2, vec2 }
import ../rules/roof { Side }
import ./plan

// A rectangle that has to be in view. The picture shows more, if its shape is different.
pub data Framing { center: Vec2, size: Vec2 }

pub const whole_house = Framing { center: vec2(0, 2.95), size: vec2(10.6, 6.7) }

// A part of the picture, which runs from (0, 0) at its top left to (1, 1).
pub data Area { left: F32, top: F32, right: F32, bottom: F32 }

// What a close-up has to keep clear of. The story is in the picture's top left corner and the
// ledger in its top right, or else they're outside it. The view's buttons are below `floor`.
pub data Obstacles { story: Area? = none, ledger: Area? = none, floor: F32 = 1 }

// A place that a close-up has to show, and the size in the picture of any label that stands on it.
pub data Sight { at: Vec2, size: Vec2 = vec2(0, 0) }

// A sight keeps this much of the picture between itself and an edge or a note.
const margin: F32 = 0.01

// The nearest view of an eave that shows all of these sights. It only widens if moving isn't
// enough.
pub fn close_up(side: Side, sights: [Sight], obstacles: Obstacles, aspect: F32) -> Framing {
  for percent in 100..300 by 2 {
    usual = Framing {
      center: plan.on_side(side, 3.5, 2.76),
      size: vec2(3.7, 3.15) * (F32(percent) / 100),
    }

    if usual.moved_to_show(sights, obstacles, aspect) is some(moved) { return moved }
  }

  whole_house
}

fn Framing.moved_to_show(self, sights: [Sight], obstacles: Obstacles, aspect: F32) -> Framing? {
  seen = @camera(aspect)
  var down = Leeway {}, right = Leeway {}
  for sight in sights {
    foot = in_picture(seen, sight.at)
    down.keep_within(foot.y, sight.size.y, obstacles.floor)
  }

  lowered = try down.smallest()
  for sight in sights {
    // A label slides along its stem at the picture's edge, but has to stand clear of a note.
    foot = in_picture(seen, sight.at) + vec2(0, lowered)
    right.keep_within(foot.x, 0, 1)
    if obstacles.story is some(story) and story.is_level_with(foot, sight.size) {
      right.keep_within(foot.x - sight.size.x / 2, story.right, 1)
    }

    if obstacles.ledger is some(ledger) and ledger.is_level_with(foot, sight.size) {
      right.keep_within(foot.x + sight.size.x / 2, 0, ledger.left)
    }
  }

  Framing { ..self, center: @center - vec2(try right.smallest(), lowered) * seen.size }
}

// Whether a label that stands at `foot` could run into this, if it were moved sideways.
fn Area.is_level_with(self, foot: Vec2, size: Vec2) -> Bool {
  foot.y >= @top and foot.y - size.y <= @bottom + margin
}

// How far all that's seen may be shifted, along one of the picture's sides.
data Leeway { least: F32 = -1, most: F32 = 1 }

fn Leeway.keep_within(edit self, position: F32, low: F32, high: F32) {
  @least = max(@least, low + margin - position)
  @most = min(@most, high - margin - position)
}

fn Leeway.smallest(self) -> F32? {
  if @least <= @most { min(max(0, @least), @most) } else { none }
}

// Where a place in the world is, from (0, 0) to (1, 1) across the picture.
pub fn in_picture(seen: Camera2d, place: Vec2) -> Vec2 { (place - seen.top_left) / seen.size }

// Eases a part of the way, and stops once what's left would be too little to see.
pub fn Framing.toward(self, goal: Framing, part: F32) -> Framing {
  if (goal.center - @center).length() + (goal.size - @size).length() < 0.01 { return goal }
  Framing { center: @center.mix(goal.center, part), size: @size.mix(goal.size, part) }
}

// `aspect` is the picture's width over its height. Most of any spare height goes to the sky. The
// camera's own height is negative, since y runs up.
pub fn Framing.camera(self, aspect: F32) -> Camera2d {
  height = max(@size.y, @size.x / aspect)
  top = @center.y + @size.y / 2 + (height - @size.y) * 0.75
  Camera2d {
    top_left: vec2(@center.x - height * aspect / 2, top),
    size: vec2(height * aspect, -height),
  }
}
