// The page: the picture, and the panels around it.
import widgets/toasts
import widgets/tooltips
import ./panels/calendar { Timing, Week }
import ./panels/charges { Charges }
import ./panels/chores { Chores }
import ./panels/ledger { Ledger }
import ./panels/notice { Notice }
import ./panels/scenery { Scenery }
import ./panels/trying { Trying }
import ./rules/weather { minutes_per_week }
import ./session
import ./story

live weeks_done = session.shown.winter.minute / minutes_per_week

task sum_up_week {
  restart on @weeks_done

  if @weeks_done > 0 {
    toasts.show(story.sum_up(session.shown.winter, @weeks_done), duration: 12s)
  }
}

view Page() {
  <main class="dark">
    <Notice/>
    <Scenery/>
    <Ledger/>
    <footer class="dock">
      <Timing/>
      <Week/>
      <Chores/>
      <div class="weighing"><Charges/><Trying/></div>
    </footer>
    <toasts.ToastList/>
    <tooltips.Tooltips/>
  </main>
}
