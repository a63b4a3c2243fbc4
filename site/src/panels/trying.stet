// The buttons that make it quick to try a remedy, and to compare the tries.
import widgets/dialog
import ../rules/tries
import ../rules/winter { Day, DayNumber }
import ../session
import ./comparison { Comparison }

pub view Trying() {
  var is_comparing = false
  var day: DayNumber = 7

  // Three weeks take a moment to work out, so they wait until she first compares.
  var untouched: List<Day> = []

  fn compare() {
    if @untouched.is_empty() { @untouched = tries.doing_nothing() }
    @is_comparing = true
  }

  <div class="row" role="group" aria-label="Tries">
    <button on.click={session.skip_to_weeks_end()}>"Skip to the week's end"</button>
    <button
      data-tip="Replay the week, with the house as it was found"
      on.click={session.start_over()}
    >
      "Start over"
    </button>
    <button aria-haspopup="dialog" on.click={compare()}>"Compare"</button>
  </div>
  if @is_comparing {
    <dialog.Dialog
      class="comparison"
      aria-label="Compare the tries"
      on.close={@is_comparing = false}
    >
      <header>
        <h2>"Compare the tries"</h2>
        <button on.click={@is_comparing = false}>"Close"</button>
      </header>
      <Comparison
        compared={session.shown.tried.compared(@untouched, session.shown.winter.days)}
        current={session.shown.tried.current}
        day={edit @day}
      />
    </dialog.Dialog>
  }
}
