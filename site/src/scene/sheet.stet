// The sheet of paper, as a canvas on which the ink builds up. Nothing is ever drawn on it but
// strokes. The seal lies loose on it, and is only stamped on a print.
import browser
import ../album/painting { Painting }
import ../area { Area }
import ../chance { Dice }
import ../ink/brush { Dab }
import ../ink/framing { whole_paper }
import ../ink/repainting
import ../ink/sealing { seal_size }
import ../ink/soaking { WetInk }
import ../land/landscape { Landscape }
import ../point { Point }
import ../rules/game { Game, Stroke }
import ./drawing { Pen, ink_at, trace_path }
import ./signature

// This keeps the canvas under the 16 million pixels that some phones allow.
pub const pixels_per_unit = 1.2

// However long a painting is, the page gets a frame after this many of its strokes.
pub const strokes_per_frame = 200

pub type Sheet {
  surface: Pen,
  inked: Area = area.nothing,
  wet: WetInk = WetInk(),
  // The ink that may turn out to be in the seal's way.
  corner_dabs: List<Dab> = [],
  pub readonly seal: Pen,
  // Where the seal belongs, once the painting is finished.
  pub readonly seal_place: Point? = none,
}

pub fn Sheet.new() -> Sheet {
  var sheet = Sheet { surface: drawing.offscreen(1.0, 1.0), seal: signature.seal() }
  sheet.clear()
  sheet
}

pub fn Sheet.canvas(self) -> HTMLCanvasElement { @surface.canvas }

pub fn Sheet.is_wiped(self) -> Bool { is_wiped(@surface) or is_wiped(@seal) }

// A browser that wipes a canvas also undoes the scale that its pen was given.
pub fn is_wiped(pen: Pen) -> Bool { drawing.is_lost(pen) or pen.get_transform().is_identity }

pub fn Sheet.clear(edit self) {
  @inked = area.nothing
  @wet = WetInk()
  @corner_dabs.clear()
  @seal_place = none
  spread_paper(@surface, whole_paper)
}

// Sizing a canvas resets its pen. Without that, Chromium dithers the paper once a pen has drawn a
// gradient, and a painting's pixels would depend on the run before it.
pub fn spread_paper(pen: Pen, part: Area) {
  fit(pen.canvas, part)
  pen.scale(pixels_per_unit, pixels_per_unit)
  pen.translate(-part.from.x, -part.from.y)
  pen.fill_style = rice_paper(pen)
  pen.fill_rect(part.from.x, part.from.y, part.size().x, part.size().y)
}

fn fit(canvas: HTMLCanvasElement, part: Area) {
  canvas.width = (part.size().x * pixels_per_unit).round()
  canvas.height = (part.size().y * pixels_per_unit).round()
}

// Takes up any strokes that are new, and lets their ink soak in for a while.
pub fn Sheet.soak(edit self, land: Landscape, made: [Stroke], ms: F64) {
  claim @wet.strokes_seen == made.size
  claim after WetInk.soak(_, _, _, _) returned soaked { Sheet.lay_all(dabs: soaked) called }
  claim WetInk.soak.calls.size == 1 and Sheet.lay_all.calls.size == 1
  claim never uses lay except [Sheet.lay_all]

  @lay_all(@wet.soak(land, made, ms))
}

// Dries the last of the ink, finds the seal its corner, and returns the part to keep.
pub fn Sheet.finish(edit self, land: Landscape, run: Game) -> Area {
  claim @wet.strokes_seen == run.strokes.size and @wet.dabs.is_empty()
  claim after WetInk.dry(_, _, _) returned dried { Sheet.lay_all(dabs: dried) called }
  claim WetInk.dry.calls.size == 1 and Sheet.lay_all.calls.size == 1
  claim never uses lay except [Sheet.lay_all]

  @lay_all(@wet.dry(land, run.strokes))
  frame = framing.frame(@inked)
  @seal_place = sealing.place(@corner_dabs, frame)
  frame
}

pub fn Sheet.print_onto(self, canvas: HTMLCanvasElement, frame: Area) {
  corner = (whole_paper.from - frame.from) * pixels_per_unit
  fit(canvas, frame)
  pen = drawing.pen_for(canvas)
  pen.fill_style = drawing.paper
  pen.fill_rect(0, 0, canvas.width, canvas.height)
  pen.draw_image(@canvas(), corner.x.round(), corner.y.round())

  middle = @seal_place else return
  size = seal_size * pixels_per_unit
  stamp = Area.around((middle - frame.from) * pixels_per_unit, Point(size, size))
  pen.draw_image(@seal.canvas, stamp.from.x, stamp.from.y, size, size)
}

// Prints a painting just as its run did, and returns the part of the paper that's in the print.
pub fn reprint(made: Painting, canvas: HTMLCanvasElement) -> Area {
  loop {
    var fresh = Sheet(), strokes_made = 0
    mounting = await repainting.repaint(
      made,
      dab => lay(fresh.surface, dab),
      () => {
        strokes_made += 1
        if strokes_made % strokes_per_frame == 0 { _ = await Window.next_frame() }
      },
    )

    if fresh.is_wiped() {
      _ = await Window.next_frame()
      continue
    }

    fresh.seal_place = mounting.seal_place
    fresh.print_onto(canvas, mounting.frame)

    // A phone only has room for a few sheets, and may be slow to collect them.
    fresh.surface.canvas.width = 0
    return mounting.frame
  }
}

fn Sheet.lay_all(edit self, dabs: [Dab]) {
  claim lay.calls.size == dabs.size
  claim before lay(_, laid) { identical(laid, dabs[lay.calls.size]) }

  for dab in dabs {
    @inked = framing.with_dab(@inked, dab)
    if sealing.could_reach_corner(dab, @inked) { @corner_dabs.push(dab) }
    lay(@surface, dab)
  }
}

pub fn lay(surface: Pen, dab: Dab) {
  surface.fill_style = ink_at(dab.tone)
  if dab.mist is some(band) {
    fading = surface.create_linear_gradient(0, band.top, 0, band.bottom)
    fading.add_color_stop(0, ink_at(dab.tone))
    fading.add_color_stop(1, ink_at(0.0))
    surface.fill_style = fading
  }

  surface.begin_path()
  for shape in dab.shapes { trace_path(surface, shape) }
  surface.fill()
}

// The fibers are faint, but they show that the ground is moving where nothing has been painted yet.
fn rice_paper(surface: Pen) -> CanvasPattern {
  size = 400.0
  tile = drawing.offscreen(size, size)
  tile.fill_style = drawing.paper
  tile.fill_rect(0, 0, size, size)
  var dice = Dice(1, 0)
  for _ in 0..420 {
    (x, y) = (dice.between(0.0, size), dice.between(0.0, size))
    tile.stroke_style = "rgb(140 120 80 / {dice.between(0.02, 0.075)})"
    tile.begin_path()
    tile.move_to(x + dice.wobble(12.0), y + dice.wobble(12.0))
    tile.quadratic_curve_to(x, y, x + dice.wobble(12.0), y + dice.wobble(12.0))
    tile.stroke()
  }

  surface.create_pattern(tile.canvas, "repeat") else panic("a canvas always makes a pattern")
}
