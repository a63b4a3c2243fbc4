// Tracing a stain to its warm patch.
part of world

pub fn World.toggle_trace(edit self, stain: Stain) {
  claim if @winter.roof(stain.side).stains().has(stain) {
    if (old self).traced() == stain { @traced() is none } else { @traced() == stain }
  }

  @trace.toggle(@winter, stain)

  // A close-up only has room for the bays that are nearest to its wall.
  if @trace.is_on() { @look_at(none) }
}

pub fn World.traced(self) -> Stain? { @trace.stain(@winter) }
