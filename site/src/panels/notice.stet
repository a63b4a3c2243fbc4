// The title, and a few words on what's happening.
import ../rules/roof { Side }
import ../session
import ../story

pub view Notice() {
  <section class="note notice">
    <h1>"Icicles at the Eaves"</h1>
    <p class="story">{story.tell(session.shown)}</p>
    <div class="row">
      for side in Side.all {
        if session.shown.winter.roof(side).account.leaked > 0 {
          <button
            class="small"
            aria-pressed={session.shown.traced() == side}
            on.click={session.toggle_trace(side)}
          >
            "Trace {side.label} stain"
          </button>
        }
      }
    </div>
  </section>
}
