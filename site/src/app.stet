// The page: the picture, and the panels around it.
import widgets/tooltips
import ./panels/calendar { Timing, Week }
import ./panels/chores { Chores }
import ./panels/ledger { Ledger }
import ./panels/notice { Notice }
import ./panels/scenery { Scenery }

view Page() {
  <main class="dark">
    <Notice/>
    <Scenery/>
    <Ledger/>
    <footer class="dock">
      <Timing/>
      <Week/>
      <Chores/>
    </footer>
    <tooltips.Tooltips/>
  </main>
}
