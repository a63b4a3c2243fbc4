// The page's state, and the loop that moves it on and draws it.
import browser
import gpu
import graphics
import page
import shading { Vec2, saturate, vec2 }
import ./labels
import ./picture
import ./playback { Pace }
import ./rules/house { Thermostat, Vent }
import ./rules/roof { Side }
import ./rules/stains { Stain }
import ./scene/camera { Area, Overlay }
import ./world { World }

// The world has nothing on the GPU between frames, so it outlasts a GPU that's lost.
pub var shown = World()
pub var has_gpu: Bool? = none
pub var is_comparing = false

// A browser may take its GPU away, as after a long sleep, and then have none for a while.
task find_gpu {
  loop {
    @has_gpu = await gpu.start()
    if @has_gpu == true {
      await gpu.lost()
      @has_gpu = none
    }

    await sleep(2s)
  }
}

pub fn play(canvas: HTMLCanvasElement) {
  var last_frame = await Window.next_frame()
  loop {
    now = await Window.next_frame()
    if @shown.viewpoint.close_up is some(side) and measure_overlay(side) is some(overlay) {
      @shown.set_overlay(overlay)
    }

    // Frame times are in milliseconds. A hidden tab gets no frames, so the gap is limited.
    @shown.step(F32(min(now - last_frame, 250.0) / 1000.0))
    last_frame = now
    if @has_gpu == true {
      graphics.resize_to_display(canvas)
      @shown.set_aspect(F32(max(canvas.width, 1)) / F32(max(canvas.height, 1)))
      picture.draw(@shown, canvas)
    }
  }
}

// The words' sizes depend on the window, the font and what they say, so only the page knows them.
fn measure_overlay(side: Side) -> Overlay? {
  whole = try page.rect(".picture")
  var label_sizes = Map<Text, Vec2>()
  for label in labels.at_eave(@shown.winter, side) {
    pin = area_of(".pin[data-name={label.name}]", whole) else continue
    label_sizes[label.name] = vec2(pin.right - pin.left, pin.bottom - pin.top)
  }

  Overlay {
    notes: [try area_of(".notice", whole), try area_of(".ledger", whole)],
    floor: (try area_of(".viewpoints", whole)).top,
    label_sizes,
  }
}

fn area_of(selector: Str, whole: page.Rect) -> Area? {
  box = try page.rect(selector)
  (width, height) = (max(whole.width, 1.0), max(whole.height, 1.0))
  Area {
    left: F32((box.x - whole.x) / width),
    top: F32((box.y - whole.y) / height),
    right: F32((box.x + box.width - whole.x) / width),
    bottom: F32((box.y + box.height - whole.y) / height),
  }
}

// ## The pointer

// While one finger is down the others are ignored, or a tool would sweep from one to the next. The
// space bar counts as a finger.
type Holder = pointer(id: Int) | space_bar

var holder: Holder? = none

// This is where the arrow keys are pointing, until a real pointer takes over.
pub var aim: Vec2? = none

fn is_heeded(event: PointerEvent) -> Bool { @holder is none or @holder == :pointer(event.id) }

fn across_picture(event: PointerEvent) -> Vec2 {
  vec2(F32(event.x / max(event.width, 1.0)), F32(event.y / max(event.height, 1.0)))
}

pub fn press(event: PointerEvent) {
  if event.button != 0 or @holder is not none { return }
  (@holder, @aim) = (:pointer(event.id), none)
  @shown.press(across_picture(event))
}

pub fn point(event: PointerEvent) {
  if not is_heeded(event) { return }
  @aim = none
  @shown.point(across_picture(event))
}

pub fn release(event: PointerEvent) {
  if not is_heeded(event) { return }
  @holder = none
  @shown.release()
}

pub fn leave(event: PointerEvent) {
  if not is_heeded(event) { return }
  (@holder, @aim) = (none, none)
  @shown.leave()
}

// ## The keyboard

// Each press of an arrow key goes this much of the way across the picture.
const stride: F32 = 0.01

pub fn press_key(event: KeyEvent) {
  if event.ctrl or event.alt or event.meta or @holder is some(:pointer(_)) { return }
  match event.key {
    "ArrowLeft" => move_aim(vec2(-stride, 0))
    "ArrowRight" => move_aim(vec2(stride, 0))
    "ArrowUp" => move_aim(vec2(0, -stride))
    "ArrowDown" => move_aim(vec2(0, stride))
    " " => if @holder is none and @aim is some(aim) {
      @holder = :space_bar
      @shown.press(aim)
    }
    else => return
  }

  event.prevent_default()
}

fn move_aim(step: Vec2) {
  moved = ((@aim else vec2(0.5, 0.5)) + step).map(saturate)
  @aim = moved
  @shown.point(moved)
}

pub fn release_key(event: KeyEvent) {
  if event.key != " " or @holder != :space_bar { return }
  @holder = none
  @shown.release()
}

// A key that's let go after the focus has left is never reported.
pub fn lose_focus() {
  if @aim is none { return }
  (@holder, @aim) = (none, none)
  @shown.leave()
}

// ## The controls

pub fn set_pace(pace: Pace) { @shown.set_pace(pace) }

pub fn look_at(close_up: Side?) { @shown.look_at(close_up) }

pub fn set_comparing(is_open: Bool) { @is_comparing = is_open }

pub fn replay() { @shown.replay() }

pub fn start_over() { @shown.start_over() }

pub fn skip_to_weeks_end() { @shown.skip_to_weeks_end() }

pub fn toggle_trace(stain: Stain) { @shown.toggle_trace(stain) }

pub fn insulate() { @shown.insulate() }

pub fn strip() { @shown.strip() }

pub fn toggle(vent: Vent) { @shown.toggle(vent) }

pub fn rake() { @shown.rake_roof() }

pub fn set_thermostat(setting: Thermostat) { @shown.set_thermostat(setting) }

pub fn slide_thermostat(setting: Thermostat) { @shown.slide_thermostat(setting) }

pub fn undo() { @shown.undo() }
