// A small copy of a painting, for the album. One core can't paint a screenful in time, so this
// fills the pixels itself, and a worker can do that without a canvas.
import ../album/painting { Painting }
import ../area { Area }
import ../point { Point, mix }
import ./brush { Dab }
import ./framing { whole_paper }
import ./repainting
import ./sealing { seal_size }

const pixels_per_unit = 0.2
const columns = whole(whole_paper.size().x * pixels_per_unit)
const rows = whole(whole_paper.size().y * pixels_per_unit)

// `ink` goes row by row, and is 0 for bare paper and 255 for black. `seal` is in pixels.
pub data Miniature { width: Int, height: Int, ink: List<u8>, seal: Area }

pub fn Miniature.new(made: Painting) -> Miniature {
  var grid = Grid {}
  mounting = repainting.repaint(made, dab => grid.lay(dab), () => {})

  (corner, size) = (pixel_at(mounting.frame.from), mounting.frame.size() * pixels_per_unit)
  (left, top, width, height) = (whole(corner.x), whole(corner.y), whole(size.x), whole(size.y))
  Miniature {
    width,
    height,
    ink: List.filled_by(width * height, i => grid.ink_at(left + i % width, top + i / width)),
    seal: Area.around(
      pixel_at(mounting.seal_place) - corner,
      Point(seal_size, seal_size) * pixels_per_unit,
    ),
  }
}

fn pixel_at(place: Point) -> Point { (place - whole_paper.from) * pixels_per_unit }
fn whole(number: F64) -> Int { number.floor().to_int() else panic("ink is always finite") }

// The whole paper's pixels.
data Grid {
  ink: List<F64> = List.filled(columns * rows, 0.0),
  // While a dab is being laid, how much more of each pixel it covers than of the one to its left.
  steps: List<F64> = List.filled(columns * rows, 0.0),
}

// A frame's margin can reach past the paper.
fn Grid.ink_at(self, column: Int, row: Int) -> u8 {
  if not (0 <= column < columns and 0 <= row < rows) { return 0 }
  u8(whole(@ink[row * columns + column] * 255.0 + 0.5))
}

// Bristles that overlap within a pixel count twice, so a hairline is a little darker than it is.
fn Grid.lay(edit self, dab: Dab) {
  var extent = area.nothing
  for shape in dab.shapes {
    var from = pixel_at(shape.last() else continue)
    for corner in shape {
      to = pixel_at(corner)
      @add_edge(from, to)
      extent = extent.including(to)
      from = to
    }
  }

  (left, right) = (whole(extent.from.x), whole(extent.to.x) + 1)
  for row in whole(extent.from.y)..=whole(extent.to.y) {
    y = whole_paper.from.y + (F64(row) + 0.5) / pixels_per_unit
    strength = dab.mist.map(band => (band.bottom - y) / (band.bottom - band.top)) else 1.0
    tone = dab.tone * strength.clamp(0.0, 1.0)

    var covered = 0.0
    for at in row * columns + left..=row * columns + right {
      covered += replace(edit @steps[at], 0.0)
      @ink[at] += (1.0 - @ink[at]) * tone * min(covered.abs(), 1.0)
    }
  }
}

// An edge that goes down begins a shape, and one that goes up ends it, or the other way round.
fn Grid.add_edge(edit self, from: Point, to: Point) {
  if from.y == to.y { return }
  for row in whole(min(from.y, to.y))..=whole(max(from.y, to.y)) {
    enters = from.y.clamp(F64(row), F64(row + 1))
    drop = to.y.clamp(F64(row), F64(row + 1)) - enters

    // The part that's in this row is cut into pieces that are less than a pixel wide.
    pieces = 1 + whole((drop / (to.y - from.y) * (to.x - from.x)).abs())
    step = drop / F64(pieces)
    for piece in 0..pieces {
      x = mix(from.x, to.x, (enters + step * (F64(piece) + 0.5) - from.y) / (to.y - from.y))
      (at, spill) = (row * columns + whole(x), step * (x - x.floor()))
      @steps[at] += step - spill
      @steps[at + 1] += spill
    }
  }
}
