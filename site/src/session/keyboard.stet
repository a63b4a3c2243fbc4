// The keyboard, in the picture.
part of session

// Each press of an arrow key goes this much of the way across the picture.
const stride: F32 = 0.01

pub fn press_key(event: KeyEvent) {
  if event.ctrl or event.alt or event.meta or @holder is some(:pointer(_)) { return }
  match event.key {
    "ArrowLeft" => move_aim(vec2(-stride, 0))
    "ArrowRight" => move_aim(vec2(stride, 0))
    "ArrowUp" => move_aim(vec2(0, -stride))
    "ArrowDown" => move_aim(vec2(0, stride))
    " " => if @holder is none and @aim is some(aim) {
      @holder = :space_bar
      @shown.press(aim)
    }
    else => return
  }

  event.prevent_default()
}

fn move_aim(step: Vec2) {
  moved = ((@aim else vec2(0.5, 0.5)) + step).map(saturate)
  @aim = moved
  @shown.point(moved)
}

pub fn release_key(event: KeyEvent) {
  if event.key != " " or @holder != :space_bar { return }
  @holder = none
  @shown.release()
}

// A key that's let go after the focus has left is never reported.
pub fn lose_focus() {
  if @aim is none { return }
  (@holder, @aim) = (none, none)
  @shown.leave()
}
