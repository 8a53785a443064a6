// How much paper there is, and how much of it a finished painting keeps.
import ../area { Area }
import ../point { Point }
import ./brush { Dab }

// The paper goes on past the jumper's field, so that a stroke made at the edge has room.
pub const whole_paper = Area { from: Point(-860.0, -580.0), to: Point(3260.0, 1880.0) }

const smallest = Point(900.0, 600.0)

pub fn with_dab(inked: Area, dab: Dab) -> Area {
  var grown = inked
  for shape in dab.shapes {
    for corner in shape { grown = grown.including(corner) }
  }

  grown
}

// The paper is trimmed round the ink, so that a lone mountain fills its picture as well as a whole
// range does.
pub fn frame(inked: Area) -> Area {
  width = max(inked.size().x + 60.0, smallest.x)
  height = max(inked.size().y + 220.0, smallest.y)
  Area.around(
    inked.middle() - Point(0.0, 40.0),
    Point(max(width, height), max(height, width / 2.1)),
  )
}
