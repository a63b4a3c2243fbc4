// The picture, with the words that are laid over it.
import browser
import ../session

pub view Scenery() {
  live hint = session.shown.hint()

  <div class="picture">
    <canvas
      role="img"
      aria-label="A house in winter, cut open to show its attic and the snow, ice and water on its roof."
      class.touchable={@hint is not none}
      on.mount={await session.play(element)}
      on.pointerdown={session.press(event)}
      on.pointermove={session.point(event)}
      on.pointerup={session.release()}
      on.pointercancel={session.leave()}
      on.pointerleave={session.leave()}
    ></canvas>
    if @hint is some(hint) and session.shown.pointer is some(pointer) {
      <p class="hint" style.left="{pointer.x * 100}%" style.top="{pointer.y * 100}%">{hint}</p>
    }
    if session.has_gpu == false {
      <p class="no-gpu" role="alert">"The picture needs a browser with WebGPU."</p>
    }
  </div>
}
