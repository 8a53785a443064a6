import browser
import router
import ./land/landscape { Landscape, Seed }
import ./rules/reachable { jump_to_mark }
import ./scene/pen
import ./scene/sheet { Sheet }

fn paint(canvas: HTMLCanvasElement) {
  land = Landscape(Seed.of(router.query("landscape")?.to_int() else 1) else 1)
  var run = land.new_game(), paper = Sheet()
  for _ in 0..(router.query("strokes")?.to_int() else 8) { jump_to_mark(edit run) }
  paper.soak(land, run.strokes, 1000.0)
  pen.of(canvas).draw_image(paper.canvas(), 0, 0, canvas.width, canvas.height)
}

view Page() {
  <canvas
    width="1620"
    height="1000"
    role="img"
    aria-label="The painting"
    on.mount={paint(element)}
  ></canvas>
}
