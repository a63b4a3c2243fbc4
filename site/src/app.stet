// The page: the picture, and the panels around it.
import widgets/tooltips
import ./panels/calendar { Timing, Week }
import ./panels/charges { Charges }
import ./panels/chores { Chores }
import ./panels/ledger { Ledger }
import ./panels/notice { Notice }
import ./panels/scenery { Scenery }
import ./panels/summary { Summary }
import ./panels/trying { Trying }

view Page() {
  <main class="dark">
    <Notice/>
    <Scenery/>
    <Ledger/>
    <footer class="dock">
      <Timing/>
      <Week/>
      <Chores/>
      <div class="weighing"><Charges/><Trying/></div>
    </footer>
    <Summary/>
    <tooltips.Tooltips/>
  </main>
}
