// Pressing and dragging in the picture.
part of world

pub fn World.press(edit self, pointer: Vec2) {
  spec place = (old @viewpoint).place_of(pointer)
  spec target = targets.at(old @winter, place)
  claim hand.is_pressed(old @winter, @winter, target)
  claim @grip is some(held) and held.target == target and identical(held.at, place)
  claim @grip is some(held)
    and hand.is_struck_once(old @winter, @winter, hand.none_struck, held.struck)
  claim history.has_one_more(old @changes, @changes, @winter.home)
  claim (@changes.open == :picture) == (@winter.home != old @winter.home)

  // Touching a stain traces that stain. Touching it again, or anything else, ends the trace.
  claim match target {
    :stain(stain) if (old self).traced() != stain => @traced() == stain
    else => @traced() is none
  }

  @pointer = pointer
  grip = hand.press(edit @winter, edit @falling, @viewpoint.place_of(pointer))
  @grip = grip
  @changes.begin(:picture)
  @changes.note(@winter.home, drag: :picture)
  @owner.attend(grip.target, grip.at.x)
  if grip.target is :stain(stain) { @toggle_trace(stain) } else { @trace.fade_out() }
}

pub fn World.point(edit self, pointer: Vec2) {
  spec to = (old @viewpoint).place_of(pointer)
  claim match old @grip {
    none => @grip is none and identical(@winter, old @winter)
    some(held) => hand.is_dragged(old @winter, @winter, held, to)
      and @grip is some(moved)
      and moved.target == held.target
      and identical(moved.at, to)
      and hand.is_struck_once(old @winter, @winter, held.struck, moved.struck)
  }

  claim history.has_gone_on(old @changes, @changes, :picture)

  @pointer = pointer
  place = @viewpoint.place_of(pointer)
  if edit @grip is some(grip) { grip.drag(edit @winter, edit @falling, place) }
  @changes.note(@winter.home, drag: :picture)
}

pub fn World.release(edit self) {
  claim @grip is none

  @grip = none
}

pub fn World.leave(edit self) {
  claim @grip is none

  (@pointer, @grip) = (none, none)
}

// What a touch would do where the pointer is. It keeps out of the way of the work and of a trace.
pub fn World.hint(self) -> Text? {
  held = @grip?.target
  if held is not none and held != :thermostat { return none }
  target = held else targets.at(@winter, @viewpoint.place_of(try @pointer))
  if target is :stain(stain) and @traced() == stain { none } else { targets.hint(@winter, target) }
}
