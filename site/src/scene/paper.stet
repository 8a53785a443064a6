// Puts paper, ink and the seal on canvases. A run's sheet, a reprint and a replay all paint by
// these.
import browser
import ../area { Area }
import ../chance { Dice }
import ../ink/brush { Dab }
import ../ink/framing { whole_paper }
import ../ink/mounting { Mounting }
import ../ink/sealing { seal_size }
import ../point { Point }
import ./drawing { Pen, ink_at, trace_path }

// This keeps the canvas under the 16 million pixels that some phones allow.
const pixels_per_unit = 1.2

// However long a painting is, the page gets a frame after this many of its strokes.
pub const strokes_per_frame = 200

// A pen for a new canvas that has the whole of the paper on it.
pub fn bare() -> Pen {
  surface = drawing.offscreen(1.0, 1.0)
  spread(surface, whole_paper)
  surface
}

// A browser that wipes a canvas also undoes the scale that its pen was given.
pub fn is_wiped(pen: Pen) -> Bool { drawing.is_lost(pen) or pen.get_transform().is_identity }

// Sizing a canvas resets its pen. Without that, Chromium dithers the paper once a pen has drawn a
// gradient, and a painting's pixels would depend on the run before it.
pub fn spread(pen: Pen, part: Area) {
  fit(pen.canvas, part)
  pen.scale(pixels_per_unit, pixels_per_unit)
  pen.translate(-part.from.x, -part.from.y)
  pen.fill_style = rice_paper(pen)
  pen.fill_rect(part.from.x, part.from.y, part.size().x, part.size().y)
}

fn fit(canvas: HTMLCanvasElement, part: Area) {
  canvas.width = (part.size().x * pixels_per_unit).round()
  canvas.height = (part.size().y * pixels_per_unit).round()
}

pub fn lay(surface: Pen, dab: Dab) {
  surface.fill_style = ink_at(dab.tone)
  if dab.mist is some(band) {
    fading = surface.create_linear_gradient(0, band.top, 0, band.bottom)
    fading.add_color_stop(0, ink_at(dab.tone))
    fading.add_color_stop(1, ink_at(0.0))
    surface.fill_style = fading
  }

  surface.begin_path()
  for shape in dab.shapes { trace_path(surface, shape) }
  surface.fill()
}

// Copies the framed part of the whole paper to a canvas, and stamps the seal on it.
pub fn print(surface: Pen, seal: Pen, mounted: Mounting, canvas: HTMLCanvasElement) {
  frame = mounted.frame
  corner = (whole_paper.from - frame.from) * pixels_per_unit
  fit(canvas, frame)
  pen = drawing.pen_for(canvas)
  pen.fill_style = drawing.paper
  pen.fill_rect(0, 0, canvas.width, canvas.height)
  pen.draw_image(surface.canvas, corner.x.round(), corner.y.round())

  size = seal_size * pixels_per_unit
  stamp = Area.around((mounted.seal_place - frame.from) * pixels_per_unit, Point(size, size))
  pen.draw_image(seal.canvas, stamp.from.x, stamp.from.y, size, size)
}

// The fibers are faint, but they show that the ground is moving where nothing has been painted yet.
fn rice_paper(surface: Pen) -> CanvasPattern {
  size = 400.0
  tile = drawing.offscreen(size, size)
  tile.fill_style = drawing.paper
  tile.fill_rect(0, 0, size, size)
  var dice = Dice(1, 0)
  for _ in 0..420 {
    (x, y) = (dice.between(0.0, size), dice.between(0.0, size))
    tile.stroke_style = "rgb(140 120 80 / {dice.between(0.02, 0.075)})"
    tile.begin_path()
    tile.move_to(x + dice.wobble(12.0), y + dice.wobble(12.0))
    tile.quadratic_curve_to(x, y, x + dice.wobble(12.0), y + dice.wobble(12.0))
    tile.stroke()
  }

  surface.create_pattern(tile.canvas, "repeat") else panic("a canvas always makes a pattern")
}
