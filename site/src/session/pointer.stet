// The mouse and fingers, in the picture.
part of session

fn is_heeded(event: PointerEvent) -> Bool { @holder is none or @holder == :pointer(event.id) }

fn across_picture(event: PointerEvent) -> Vec2 {
  vec2(F32(event.x / max(event.width, 1.0)), F32(event.y / max(event.height, 1.0)))
}

pub fn press(event: PointerEvent) {
  if event.button != 0 or @holder is not none { return }
  (@holder, @aim) = (:pointer(event.id), none)
  @shown.press(across_picture(event))
}

pub fn point(event: PointerEvent) {
  if not is_heeded(event) { return }
  @aim = none
  @shown.point(across_picture(event))
}

pub fn release(event: PointerEvent) {
  if not is_heeded(event) { return }
  @holder = none
  @shown.release()
}

pub fn leave(event: PointerEvent) {
  if not is_heeded(event) { return }
  (@holder, @aim) = (none, none)
  @shown.leave()
}
