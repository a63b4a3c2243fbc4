// The picture, with the words that are laid over it.
import browser
import icons { Icon }
import ../labels
import ../rules/roof { Side }
import ../session

pub view Scenery() {
  live hint = session.shown.hint()

  <div class="picture">
    <canvas
      role="application"
      tabindex="0"
      aria-label="A house in winter, cut open to show its attic and the snow, ice and water on its roof."
      aria-describedby="keys"
      class.touchable={@hint is not none}
      on.mount={await session.play(element)}
      on.pointerdown={session.press(event)}
      on.pointermove={session.point(event)}
      on.pointerup={session.release(event)}
      on.pointercancel={session.leave(event)}
      on.pointerleave={session.leave(event)}
      on.keydown={session.press_key(event)}
      on.keyup={session.release_key(event)}
      on.blur={session.lose_focus()}
    ></canvas>
    <p id="keys" class="keys">
      "Point with the arrow keys. Space touches, and drags while it's held."
    </p>
    if session.aim is some(aim) {
      <div class="aim" style.left="{aim.x * 100}%" style.top="{aim.y * 100}%"></div>
    }
    if session.shown.viewpoint.close_up is some(side) { <Measurements side={side}/> }
    <Viewpoints/>
    if @hint is some(hint) and session.shown.pointer is some(pointer) {
      <p class="hint" style.--x="{pointer.x * 100}cqw" style.--y="{pointer.y * 100}cqh">{hint}</p>
    }
    if session.has_gpu == false {
      <p class="no-gpu" role="alert">"The picture needs a browser with WebGPU."</p>
    }
  </div>
}

view Measurements(side: Side) {
  for label in labels.at_eave(session.shown.winter, side) {
    at = session.shown.viewpoint.in_picture(label.at)
    <div
      class="pin"
      class.raised={label.is_raised}
      data-subject={label.subject.name}
      style.--x="{at.x * 100}cqw"
      style.top="{at.y * 100}%"
    >
      <p class="label" class.alarming={label.is_alarming}>{label.text}</p>
    </div>
  }
}

view Viewpoints() {
  live close_up = session.shown.viewpoint.close_up

  <div class="viewpoints segmented" role="group" aria-label="View">
    <button aria-pressed={@close_up == :west} on.click={session.look_at(:west)}>
      <Icon name={icons.zoom_in}/>"West eave"
    </button>
    <button aria-pressed={@close_up is none} on.click={session.look_at(none)}>"House"</button>
    <button aria-pressed={@close_up == :east} on.click={session.look_at(:east)}>
      <Icon name={icons.zoom_in}/>"East eave"
    </button>
  </div>
}
