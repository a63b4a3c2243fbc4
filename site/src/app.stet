// The page: the picture, and the panels around it.
import widgets/tooltips
import ./panels/calendar { Timing, Week }
import ./panels/chores { Chores }
import ./panels/scenery { Scenery }

view Page() {
  <main class="dark">
    <Scenery/>
    <footer class="dock">
      <Timing/>
      <Week/>
      <Chores/>
    </footer>
    <tooltips.Tooltips/>
  </main>
}
