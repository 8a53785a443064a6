// Draws the game on the page's canvas, and keeps the sheet that the run is painted on.
import browser
import page
import ./area { Area }
import ./play
import ./point { Point }
import ./scene/camera
import ./scene/drawing { Pen }
import ./scene/ending
import ./scene/sheet { Sheet }
import ./scene/stage { Stage }

var screen = window_size()
var scenery = Stage(play.current, @screen)
var paper = Sheet()

// The part of the paper that's kept, once the jumper has fallen.
pub var frame: Area? = none

pub fn reset() {
  @scenery = Stage(play.current, @screen)
  @paper.clear()
  @frame = none
}

// The place on the paper that's shown at this pixel.
pub fn place_at(pixel: Point) -> Point { @scenery.eye.place_at(pixel) }

fn window_size() -> Point {
  (width, height) = Window.size()
  Point(F64(max(width, 1)), F64(max(height, 1)))
}

// A run's canvas fills the window, though it can't be measured until the last screen has gone.
pub fn fill_window() { @screen = window_size() }

pub fn measure(canvas: HTMLCanvasElement) {
  @screen = Point(F64(max(canvas.client_width, 1)), F64(max(canvas.client_height, 1)))
}

// Moves the scene on by this long, and draws it.
pub fn draw(pen: Pen, ms: F64) {
  advance_scene(ms)
  fit_to_screen(pen)
  @scenery.draw(pen, play.current, @paper, @screen)
  if @frame is some(frame) { @scenery.draw_wall(pen, play.current, frame, @screen) }
}

fn advance_scene(ms: F64) {
  @scenery.advance(play.current, @screen, ms)
  @paper.soak(play.current.land, play.current.run.strokes, ms)
  if ending.fall(play.current) < 1.0 { return }

  kept = @frame else {
    @frame = @paper.finish(play.current.land, play.current.run)
    return
  }

  hook = page.rect("#painting") else return
  opening = Area {
    from: Point(hook.x, hook.y),
    to: Point(hook.x + hook.width, hook.y + hook.height),
  }

  @scenery.rise_toward(camera.overhead(kept, opening), play.current)
}

// The run still has its strokes, and a new sheet takes up all that it hasn't seen.
pub fn replace_wiped_paper() {
  if not @paper.is_wiped() { return }
  @paper = Sheet()
  if @frame is not none { @frame = @paper.finish(play.current.land, play.current.run) }
}

pub fn print_onto(canvas: HTMLCanvasElement) {
  replace_wiped_paper()
  @paper.print_onto(canvas)
}

// A whole number of canvas pixels to each of the page's leaves no seams between the paper's strips.
fn fit_to_screen(pen: Pen) {
  density = if window.device_pixel_ratio > 1.2 { 2.0 } else { 1.0 }
  size = @screen * density
  if size != Point(F64(pen.canvas.width), F64(pen.canvas.height)) {
    pen.canvas.width = size.x
    pen.canvas.height = size.y
  }

  pen.set_transform(density, 0, 0, density, 0, 0)
}
