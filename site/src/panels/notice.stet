// The title, and a few words on what's happening.
import ../rules/roof { Side }
import ../session
import ../story

pub view Notice() {
  <section class="note notice">
    <h1>"Icicles at the Eaves"</h1>
    <p class="story">{story.tell(session.shown)}</p>
    <div class="row">
      for side in Side.all {
        stains = session.shown.winter.roof(side).stains()
        for index, stain in stains key index {
          <button
            class="small"
            aria-pressed={session.shown.traced() == stain}
            on.click={session.toggle_trace(stain)}
          >
            "Trace {side.label} stain"
            if stains.size > 1 { " {index + 1}" }
          </button>
        }
      }
    </div>
  </section>
}
