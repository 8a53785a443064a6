// The page's state, and the loop that moves it on.
import browser
import ./point { Point }
import ./scene/drawing { Pen }
import ./scene/sheet { Sheet }
import ./scene/stage { Stage }
import ./session { Session, longest_step_ms }

pub var screen = window_size()
pub var current = Session(1)
var scenery = Stage(@current, @screen)

fn window_size() -> Point {
  (width, height) = Window.size()
  Point(F64(max(width, 1)), F64(max(height, 1)))
}

pub fn animate(canvas: HTMLCanvasElement) {
  pen = drawing.pen_for(canvas)
  var paper = Sheet(), last_frame = await Window.next_frame()
  loop {
    now = await Window.next_frame()
    ms = min(now - last_frame, longest_step_ms)
    last_frame = now
    @screen = window_size()
    @current.advance(ms)
    @scenery.advance(@current, @screen, ms)
    paper.soak(@current.land, @current.run.strokes, ms)
    fit_to_window(pen)
    @scenery.draw(pen, @current, paper, @screen)
  }
}

// A whole number of canvas pixels to each of the page's leaves no seams between the paper's strips.
fn fit_to_window(pen: Pen) {
  density = if window.device_pixel_ratio > 1.2 { 2.0 } else { 1.0 }
  size = @screen * density
  if size == Point(F64(pen.canvas.width), F64(pen.canvas.height)) { return }
  pen.canvas.width = size.x
  pen.canvas.height = size.y
  pen.scale(density, density)
}
