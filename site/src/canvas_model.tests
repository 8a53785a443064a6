// A helper that works out a canvas's pixels slowly and plainly, to check the ink that's drawn.
import ./ink/brush { Dab }
import ./point { Point }

// How many times a shape's edge goes round a place.
pub fn winding(shape: [Point], place: Point) -> Int {
  var turns = 0
  for i, from in shape {
    to = shape[(i + 1) % shape.size]
    if (from.y <= place.y) == (to.y <= place.y) { continue }
    crossing = from.x + (to.x - from.x) * (place.y - from.y) / (to.y - from.y)
    if crossing > place.x {
      turns += if to.y > from.y { 1 } else { -1 }
    }
  }

  turns
}

pub const bare_paper = 248.0

// Ink has a red of 20.
pub fn red_at(dabs: [Dab], place: Point, under: F64 = bare_paper) -> F64 {
  var red = under
  for dab in dabs {
    if dab.shapes.sum(shape => winding(shape, place)) == 0 { continue }
    strength = dab.mist.map(it => (it.bottom - place.y) / (it.bottom - it.top)) else 1.0
    red += (20.0 - red) * dab.tone * strength.clamp(0.0, 1.0)
  }

  red
}
