// The buttons that make it quick to try a remedy.
import ../session

pub view Trying() {
  <div class="row" role="group" aria-label="Tries">
    <button on.click={session.skip_to_weeks_end()}>"Skip to the week's end"</button>
    <button
      data-tip="Replay the week, with the house as it was found"
      on.click={session.start_over()}
    >
      "Start over"
    </button>
  </div>
}
