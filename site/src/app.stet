// The page: the picture, and the panels around it.
import browser
import ./session

view Page() {
  <main class="dark">
    <div class="picture">
      <canvas
        role="img"
        aria-label="A house in winter, cut open to show its attic and the snow, ice and water on its roof."
        on.mount={await session.play(element)}
      ></canvas>
      if session.has_gpu == false {
        <p class="no-gpu" role="alert">"The picture needs a browser with WebGPU."</p>
      }
    </div>
  </main>
}
