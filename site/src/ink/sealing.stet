// Where the seal goes on a finished painting.
import ../area { Area }
import ../point { Point }
import ./brush { Dab, Mist }
import ./framing

pub const seal_size = 160.0

// A corner of the picture is the room for the seal, and for a margin all round it.
const margin = 40.0
const corner_size = Point(1.0, 1.0) * (seal_size + 2.0 * margin)

// A frame's corners, and the ink that has been found in each so far.
pub type Corners { clockwise: List<Corner> }
data Corner { middle: Point, ink: F64 = 0.0 }

fn Corner.patch(self) -> Area { Area.around(@middle, corner_size) }

pub fn Corners.new(frame: Area) -> Corners {
  middles = Area.around(frame.middle(), frame.size() - corner_size).corners()
  Corners { clockwise: middles.map(middle => Corner { middle }) }
}

pub fn Corners.overlap(self, extent: Area) -> Bool {
  @clockwise.any(corner => corner.patch().overlaps(extent))
}

pub fn Corners.weigh(edit self, dabs: [Dab]) {
  for edit corner in @clockwise {
    patch = corner.patch()
    corner.ink += dabs.sum(dab => ink_within(patch, dab))
  }
}

// The middle of the corner that has least ink. Ties go clockwise from the top left.
pub fn Corners.barest(self) -> Point {
  // Whole numbers keep the sums' own errors from settling a tie.
  barest = @clockwise.min_by(it => it.ink.round().to_int() else panic("ink is always finite"))
  barest?.middle else panic("a frame has corners")
}

// The frame will take in all that's inked, so only ink near a corner of that can be in one of its
// own.
pub fn could_reach_corner(dab: Dab, inked: Area) -> Bool {
  (from, to) = (inked.from + corner_size, inked.to - corner_size)
  bounds = framing.with_dab(area.nothing, dab)
  (bounds.from.x < from.x or bounds.to.x > to.x) and (bounds.from.y < from.y or bounds.to.y > to.y)
}

// How many square units of black the dab's ink there would make.
fn ink_within(patch: Area, dab: Dab) -> F64 {
  dab.tone * dab.shapes.sum(shape => {
    area_of(shape.map(corner => squeezed_by(dab.mist, patch.nearest_to(corner))))
  })
}

// Squeezes the paper upward as much as the mist thins the ink, so that area measures ink.
fn squeezed_by(mist: Mist?, corner: Point) -> Point {
  band = mist else return corner
  depth = band.bottom - band.top
  share = ((corner.y - band.top) / depth).clamp(0.0, 1.0)
  Point(corner.x, min(corner.y, band.top) + depth * share * (1.0 - share / 2.0))
}

fn area_of(shape: [Point]) -> F64 {
  var signed = 0.0
  for i, from in shape {
    to = shape[(i + 1) % shape.size]
    signed += (from.x + to.x) / 2.0 * (to.y - from.y)
  }

  signed.abs()
}
