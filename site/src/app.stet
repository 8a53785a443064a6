import browser
import ./play

view Page() {
  <main>
    <canvas
      class="stage"
      role="img"
      aria-label="A jumper between two ropes"
      on.mount={await play.animate(element)}
    ></canvas>
  </main>
}
