// The page: the picture, and the panels around it.
import ./panels/scenery { Scenery }

view Page() {
  <main class="dark">
    <Scenery/>
  </main>
}
