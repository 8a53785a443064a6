// The page's state, and the loop that moves it on.
import browser
import page
import ./address
import ./album/painting { Painting }
import ./area { Area }
import ./frame_clock { FrameClock }
import ./keeping
import ./land/landscape { Seed, last_seed }
import ./leftover_presses
import ./point { Point }
import ./scene/camera
import ./scene/drawing { Pen }
import ./scene/ending
import ./scene/sheet { Sheet }
import ./scene/stage { Stage }
import ./session { Session }
import ./speaker
import ./tune { Heard }

const demo_beats = 60
const double_click_ms = 350.0

var screen = window_size()

// Until someone steps in, the game plays itself.
pub var is_demo = true
pub var current = Session.under_way(random_seed())
var scenery = Stage(@current, @screen)
var paper = Sheet()

// The part of the paper that's kept, once the jumper has fallen.
pub var frame: Area? = none
pub live is_hung = ending.rise(@current) == 1.0

pub live painted = Painting(@current.land, @current.run.strokes)

// Where the mouse is on the screen. The paper moves beneath it, so it aims afresh in each frame.
var mouse: Point? = none

// After a press of Space, no pointer steers until one is pressed.
var is_space_aiming = false

// Only the latest press can end a jump, and no other finger steers, so two thumbs can take turns.
pub type Control = space | pointer(id: Int)
var holder: Control? = none

var clock = FrameClock()
var begun_at = 0.0

pub fn random_seed() -> Seed { 1 + Random.below(last_seed) }

pub fn step_in() { begin(address.named_seed() else random_seed()) }

pub fn begin(seed: Seed) {
  speaker.wake()
  @is_demo = false
  @begun_at = @clock.played_until
  @screen = window_size()
  address.open_run(seed)
  lay_out(Session(seed))
}

fn lay_out(take fresh: Session) {
  @current = fresh
  @clock.begin_step()
  @scenery = Stage(@current, @screen)
  @paper.clear()
  @frame = none
  leftover_presses.reset()
  @mouse = none
  @is_space_aiming = false
}

// Presses call this too, so that they count from when they happened and not from the next frame.
pub fn play_until(time: F64, is_drawn: Bool = true, stops_at_cue: Bool = false) {
  (heard, was_over) = (Heard(@current.run), @current.run.is_over)
  ms = @clock.play_until(time, is_drawn)
  @current.advance(ms, is_drawn: is_drawn, stops_at_cue: stops_at_cue)
  if @is_demo { return }
  if @current.run.is_over and not was_over { keeping.keep_run(@painted) }
  for sound in tune.sounds_since(heard, @current.run) { speaker.play(sound) }
}

pub fn point(event: PointerEvent) {
  if @is_demo or @is_space_aiming { return }
  if event.touch and @holder != Control.pointer(event.id) { return }
  pixel = Point(event.x, event.y)
  @mouse = if event.touch { none } else { pixel }
  @current.point_at(@scenery.eye.place_at(pixel))
}

pub fn press(control: Control, time: F64) {
  // The second half of a double click on "Step in" shouldn't be the first jump.
  if @is_demo or (control != :space and time < @begun_at + double_click_ms) { return }
  play_until(time, is_drawn: false)
  @is_space_aiming = control == :space
  if @is_space_aiming {
    @mouse = none
    @current.point_at(none)
  }

  @holder = control
  @current.press(is_in_stall: @clock.is_stalled_at(time))
}

pub fn release(control: Control, time: F64) {
  if @holder != control { return }
  play_until(time, is_drawn: false)
  @holder = none
  @current.release()
}

pub fn pause() {
  if not @is_demo { @current.pause() }
}

// The cue may have come since the latest frame. The ropes go on that far, and no further.
pub fn pause_at(time: F64) {
  if not @is_demo and @current.is_short_of_cue() {
    play_until(time, is_drawn: false, stops_at_cue: true)
  }

  pause()
}

// Back counts as leaving, even if it leads to the same screen or the very same address.
task pause_when_away {
  loop {
    await Window.wait_for(["blur", "visibilitychange", "popstate"])
    pause()
  }
}

fn window_size() -> Point {
  (width, height) = Window.size()
  Point(F64(max(width, 1)), F64(max(height, 1)))
}

pub fn animate(canvas: HTMLCanvasElement) {
  pen = drawing.pen_for(canvas)
  first = await Window.next_frame()
  _ = @clock.note_frame(first)
  loop {
    now = await Window.next_frame()
    ms = @clock.note_frame(now)
    if drawing.is_lost(pen) or not address.is_at_game {
      pause()
      @clock.skip_to(now)
      continue
    }

    replace_wiped_paper()
    @screen = Point(F64(max(canvas.client_width, 1)), F64(max(canvas.client_height, 1)))
    if @mouse is some(pixel) { @current.point_at(@scenery.eye.place_at(pixel)) }
    if @is_demo { demonstrate_until(now) } else { play_until(now) }
    leftover_presses.notice_frame(now)
    if @is_hung { continue }

    advance_scene(ms)
    fit_to_screen(pen)
    @scenery.draw(pen, @current, @paper, @screen)
    if @frame is some(frame) { @scenery.draw_wall(pen, @current, frame, @screen) }
  }
}

fn demonstrate_until(time: F64) {
  if Window.matches_media("(prefers-reduced-motion: reduce)") {
    @clock.skip_to(time)
    return
  }

  if @current.run.beat >= demo_beats { lay_out(Session(random_seed())) }
  @current.demonstrate()
  play_until(time)
}

fn advance_scene(ms: F64) {
  @scenery.advance(@current, @screen, ms)
  @paper.soak(@current.land, @current.run.strokes, ms)
  if ending.fall(@current) < 1.0 { return }

  kept = @frame else {
    @frame = @paper.finish(@current.land, @current.run)
    return
  }

  hook = page.rect("#painting") else return
  opening = Area {
    from: Point(hook.x, hook.y),
    to: Point(hook.x + hook.width, hook.y + hook.height),
  }

  @scenery.rise_toward(camera.overhead(kept, opening), @current)
}

// The run still has its strokes, and a new sheet takes up all that it hasn't seen.
fn replace_wiped_paper() {
  if not @paper.is_wiped() { return }
  @paper = Sheet()
  if @frame is not none { @frame = @paper.finish(@current.land, @current.run) }
}

pub fn print_onto(canvas: HTMLCanvasElement) {
  replace_wiped_paper()
  if @frame is some(frame) { @paper.print_onto(canvas, frame) }
}

// A whole number of canvas pixels to each of the page's leaves no seams between the paper's strips.
fn fit_to_screen(pen: Pen) {
  density = if window.device_pixel_ratio > 1.2 { 2.0 } else { 1.0 }
  size = @screen * density
  if size != Point(F64(pen.canvas.width), F64(pen.canvas.height)) {
    pen.canvas.width = size.x
    pen.canvas.height = size.y
  }

  pen.set_transform(density, 0, 0, density, 0, 0)
}
