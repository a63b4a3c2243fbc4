// The buttons that make it quick to try a remedy, and to compare the tries.
import widgets/dialog
import ../plot { Unit }
import ../rules/tries
import ../rules/winter { Day, DayNumber }
import ../session
import ./comparison { Comparison }

// These are the days of doing nothing, once they've been worked out.
var untouched: List<Day>? = none

// That takes over a second, so it waits until she first compares, and lets the page in between
// days.
action do_nothing() {
  skip if running

  _ = await Window.next_frame()
  @untouched = await tries.doing_nothing(() => await sleep(1ms))
}

pub view Trying() {
  var day: DayNumber = 7
  var unit = Unit.dollars

  fn compare() {
    session.set_comparing(true)
    if @untouched is none { do_nothing() }
  }

  <div class="row" role="group" aria-label="Tries">
    <button on.click={session.skip_to_weeks_end()}>"Skip to the week's end"</button>
    <button
      data-tip="Replay the week, with the house as it was found"
      on.click={session.start_over()}
    >
      "Start over"
    </button>
    <button aria-haspopup="dialog" on.click={compare()}>"Compare"</button>
  </div>
  if session.is_comparing {
    <dialog.Dialog
      class="comparison"
      aria-label="Compare the tries"
      on.close={session.set_comparing(false)}
    >
      <header>
        <h2>"Compare the tries"</h2>
        <button on.click={session.set_comparing(false)}>"Close"</button>
      </header>
      if @untouched is some(days) {
        <Comparison
          compared={session.shown.tried.compared(days, session.shown.winter.days)}
          day={edit @day}
          unit={edit @unit}
        />
      } else {
        <p role="status">"Working out what doing nothing would cost…"</p>
      }
    </dialog.Dialog>
  }
}
