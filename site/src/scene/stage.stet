// Draws one frame: the paper, what's marked on it for the moment, and the people and ropes above.
import browser
import ../area { Area }
import ../ink/framing { whole_paper }
import ../ink/sealing { seal_size }
import ../point { Point, ease, mix, units }
import ../rules/ropes { Rope }
import ../session { Session }
import ./camera { Camera }
import ./drawing { Pen, fill_oval, ink_at, stroke_path }
import ./ending
import ./figures
import ./guides
import ./poses
import ./sheet { Sheet }
import ./spray { Spray }
import ./turners { Turners }

const strip_height = 2

// The things on the screen that trail after the game, and have no say in it.
pub type Stage {
  pub readonly eye: Camera,
  rose_from: Camera? = none,
  pair: Turners,
  spray: Spray = Spray(),
  strokes_seen: Int,
}

pub fn Stage.new(play: Session, screen: Point) -> Stage {
  Stage {
    eye: camera.following(play, screen),
    pair: Turners { middle: Point.from_spot(play.run.spot) },
    strokes_seen: play.run.strokes.size,
  }
}

pub fn Stage.advance(edit self, play: Session, screen: Point, ms: F64) {
  if ending.rise(play) > 0.0 { return }
  @follow(play, screen, ms)
  @pair.keep_up(play.run, ms)
  @spray.advance(ms)
  if play.status is :not_begun | :jumping { @spray.drip(@pair, play.run, ms) }
  if play.run.strokes.size > @strokes_seen {
    @spray.splash(Point.from_spot(play.run.strokes[@strokes_seen].spot), play.beat_ms() / 1400.0)
    @strokes_seen += 1
  }
}

// The view drifts on after a landing, but hurries if it has to, to show the mark by the cue.
fn Stage.follow(edit self, play: Session, screen: Point, ms: F64) {
  goal = camera.following(play, screen)
  @eye = @eye.toward(goal, 1.0 - (-ms / (play.beat_ms() * 0.22)).exp())

  haste = if ms < play.ms_until_cue() { ms / play.ms_until_cue() } else { 1.0 }
  @eye = @eye.toward(@eye.first_to_show(goal, Point.from_spot(play.run.mark), screen), haste)
  @eye.keep_in_view(Point.from_spot(play.run.spot), screen)
}

pub fn Stage.rise_toward(edit self, overhead: Camera, play: Session) {
  if ending.rise(play) == 0.0 { return }
  start = @rose_from else @eye
  @rose_from = start
  @eye = start.toward(overhead, ending.rise(play))
}

// As the view rises, the paper outside the frame darkens into a wall.
pub fn Stage.draw_wall(self, pen: Pen, play: Session, frame: Area, screen: Point) {
  pen.fill_style = "rgb(43 41 38 / {ease(ending.rise(play), 0.4, 1.0).to_fixed(3)})"
  pen.begin_path()
  pen.rect(0, 0, screen.x, screen.y)
  drawing.trace_path(pen, frame.corners().map(corner => @eye.project(corner)))
  pen.fill(:evenodd)
}

pub fn Stage.draw(self, pen: Pen, play: Session, paper: Sheet, screen: Point) {
  draw_paper(pen, @eye, paper, screen)
  @draw_seal(pen, play, paper, screen)
  if play.status != :tripped { guides.draw_underfoot(pen, @eye, play) }
  pen.global_alpha = 1.0 - ease(ending.rise(play), 0.1, 0.6)
  @draw_shadows(pen, play)

  are_ropes_in_front = play.run.belly(:first).swing >= 0
  if are_ropes_in_front { @draw_jumper(pen, play) }
  for rope in Rope.all { @draw_rope(pen, play, rope) }
  for side in [-1.0, 1.0] { figures.draw_turner(pen, @eye, @pair, play.run, side) }
  if play.status != :tripped { guides.draw_mark(pen, @eye, play) }
  if not are_ropes_in_front { @draw_jumper(pen, play) }
  @draw_spray(pen)
  if play.status == :tripped and ending.fall(play) == 0.0 { guides.draw_snag(pen, @eye, play) }
  pen.global_alpha = 1
}

fn draw_paper(pen: Pen, eye: Camera, paper: Sheet, screen: Point) {
  pen.fill_style = drawing.paper
  pen.fill_rect(0, 0, screen.x, screen.y)
  draw_flat(pen, eye, paper.canvas(), whole_paper, screen)
}

fn Stage.draw_seal(self, pen: Pen, play: Session, paper: Sheet, screen: Point) {
  corner = paper.mounted?.seal_place else return
  middle = Point.from_spot(play.run.spot).toward(corner, ending.slide(play))
  draw_flat(pen, @eye, paper.seal.canvas, Area.around(middle, Point(seal_size, seal_size)), screen)
}

// A 2D canvas has no perspective, so what lies on the ground is drawn in thin strips, each at its
// own scale.
fn draw_flat(pen: Pen, eye: Camera, canvas: HTMLCanvasElement, ground: Area, screen: Point) {
  rows_per_unit = F64(canvas.height) / ground.size().y
  for top in 0..screen.y.to_int_clamped(0, 10_000) by strip_height {
    far = eye.place_at(Point(0.0, F64(top))).y
    near = eye.place_at(Point(0.0, F64(top + strip_height))).y
    if near <= ground.from.y or far >= ground.to.y { continue }

    edge = Point(ground.from.x, (far + near) / 2.0)
    (left, width) = (eye.project(edge).x, ground.size().x * eye.scale_at(edge))
    (row, rows) = ((far - ground.from.y) * rows_per_unit, (near - far) * rows_per_unit)
    pen.draw_image(canvas, 0, row, canvas.width, rows, left, top, width, strip_height)
  }
}

fn Stage.draw_shadows(self, pen: Pen, play: Session) {
  for rope in Rope.all {
    nearness = 1.0 - ease(units(play.run.belly(rope).height), 0.0, 200.0)
    shadow = @pair.rope_curve(play.run, rope).map(it => @eye.project(it.place))
    stroke_path(
      pen,
      shadow,
      mix(12.0, 4.0, nearness) * @eye.zoom,
      ink_at(0.12 * nearness * (1.0 - ending.fall(play))),
    )
  }

  feet = Point.from_spot(play.run.spot)
  size = (24.0 - units(play.run.jumper.height()) / 8.0) * @eye.scale_at(feet)
  fill_oval(pen, @eye.project(feet), size, size * 0.3, ink_at(0.2))
}

fn Stage.draw_spray(self, pen: Pen) {
  for drop in @spray.drops {
    radius = drop.radius * @eye.scale_at(drop.at.place)
    middle = @eye.project(drop.at.place, height: drop.at.height)
    fill_oval(pen, middle, radius, radius * (1.0 + 2.0 * drop.climb.abs()), drawing.ink)
  }
}

fn Stage.draw_rope(self, pen: Pen, play: Session, rope: Rope) {
  curve = @pair.rope_curve(play.run, rope, slack: ending.fall(play))
  path = curve.map(it => @eye.project(it.place, height: it.height))
  width = 4.5 * @eye.scale_at(@pair.middle)

  // The pale edge keeps a black rope in sight over a black mountain.
  stroke_path(pen, path, width + 3.0, drawing.paper_at(0.75))
  stroke_path(pen, path, width, drawing.ink)
}

fn Stage.draw_jumper(self, pen: Pen, play: Session) {
  place = Point.from_spot(play.run.spot)
  fall = ending.fall(play)
  waist =
    @eye.project(place, height: (units(play.run.jumper.height()) - poses.pivot.y) * (1.0 - fall))
  scale = @eye.scale_at(place)
  updraft = if play.run.jumper.motion == :falling { F64(play.run.jumper.lift) / 30.0 } else { 0.0 }
  breeze = Point(14.0, 20.0 - updraft) + (@pair.middle - place) * 0.4
  pen.save()
  pen.transform(scale, 0, 0, scale * mix(1.0, @eye.tilt.cos(), fall), waist.x, waist.y)
  pen.rotate(poses.angle(play))
  pen.translate(-poses.pivot.x, -poses.pivot.y)
  figures.draw_jumper(pen, poses.of(play), breeze * (32.0 / max(breeze.length(), 20.0)))
  pen.restore()
}
