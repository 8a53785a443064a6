// The sheet of paper, as a canvas on which the ink builds up. Only strokes are ever drawn on it.
import browser
import ../chance { Dice }
import ../ink/brush { Dab }
import ../ink/framing { whole_paper }
import ../ink/strokes
import ../land/landscape { Landscape }
import ../rules/game { Stroke }
import ./drawing { Pen, ink_at, trace_path }

// This keeps the canvas under the 16 million pixels that some phones allow.
pub const pixels_per_unit = 1.2

// A stroke takes about this long to soak in.
const soak_ms = 260.0

pub type Sheet {
  surface: Pen,
  strokes_seen: Int = 0,
  wet: Deque<Dab> = Deque(),
  dabs_per_ms: F64 = 0.0,
}

pub fn Sheet.new() -> Sheet {
  size = whole_paper.size() * pixels_per_unit
  surface = drawing.offscreen(size.x, size.y)
  surface.scale(pixels_per_unit, pixels_per_unit)
  surface.translate(-whole_paper.from.x, -whole_paper.from.y)
  var sheet = Sheet { surface }
  sheet.clear()
  sheet
}

pub fn Sheet.canvas(self) -> HTMLCanvasElement { @surface.canvas }

pub fn Sheet.clear(edit self) {
  @strokes_seen = 0
  @wet = Deque()
  @surface.fill_style = rice_paper(@surface)
  @surface.fill_rect(
    whole_paper.from.x,
    whole_paper.from.y,
    whole_paper.size().x,
    whole_paper.size().y,
  )
}

// Takes up any strokes that are new, and lets their ink soak in for a while.
pub fn Sheet.soak(edit self, land: Landscape, made: [Stroke], ms: F64) {
  for beat in @strokes_seen..made.size {
    for dab in strokes.dabs(land, beat, made[beat]) { @wet.push_back(dab) }
    @dabs_per_ms = F64(@wet.size) / soak_ms
  }

  @strokes_seen = made.size
  for _ in 0..(@dabs_per_ms * ms).ceil().to_int_clamped() {
    lay(@surface, @wet.pop_front() else break)
  }
}

fn lay(surface: Pen, dab: Dab) {
  surface.fill_style = ink_at(dab.tone)
  if dab.mist is some(band) {
    fading = surface.create_linear_gradient(0, band.top, 0, band.bottom)
    fading.add_color_stop(0, ink_at(dab.tone))
    fading.add_color_stop(1, ink_at(0.0))
    surface.fill_style = fading
  }

  surface.begin_path()
  for shape in dab.shapes { trace_path(surface, shape) }
  surface.fill()
}

// The fibers are faint, but they show that the ground is moving where nothing has been painted yet.
fn rice_paper(surface: Pen) -> CanvasPattern {
  size = 400.0
  tile = drawing.offscreen(size, size)
  tile.fill_style = drawing.paper
  tile.fill_rect(0, 0, size, size)
  var dice = Dice(1, 0)
  for _ in 0..420 {
    (x, y) = (dice.between(0.0, size), dice.between(0.0, size))
    tile.stroke_style = "rgb(140 120 80 / {dice.between(0.02, 0.075)})"
    tile.begin_path()
    tile.move_to(x + dice.wobble(12.0), y + dice.wobble(12.0))
    tile.quadratic_curve_to(x, y, x + dice.wobble(12.0), y + dice.wobble(12.0))
    tile.stroke()
  }

  surface.create_pattern(tile.canvas, "repeat") else panic("a canvas always makes a pattern")
}
