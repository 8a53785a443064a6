import ./point { Point }

// An upright rectangle, from its top left corner to its bottom right.
pub data Area { from: Point, to: Point }

pub fn Area.around(middle: Point, size: Point) -> Area {
  Area { from: middle - size / 2.0, to: middle + size / 2.0 }
}

pub fn Area.size(self) -> Point { @to - @from }
pub fn Area.middle(self) -> Point { @from.toward(@to, 0.5) }

pub fn Area.corners(self) -> List<Point> {
  [@from, Point(@to.x, @from.y), @to, Point(@from.x, @to.y)]
}

pub fn Area.including(self, place: Point) -> Area {
  Area {
    from: Point(min(@from.x, place.x), min(@from.y, place.y)),
    to: Point(max(@to.x, place.x), max(@to.y, place.y)),
  }
}

pub fn Area.overlaps(self, other: Area) -> Bool {
  @from.x < other.to.x and other.from.x < @to.x and @from.y < other.to.y and other.from.y < @to.y
}

pub fn Area.nearest_to(self, place: Point) -> Point {
  Point(place.x.clamp(@from.x, @to.x), place.y.clamp(@from.y, @to.y))
}

// This is inside out, so that including a place in it gives just that place.
pub const nothing = Area { from: Point(1e9, 1e9), to: Point(-1e9, -1e9) }
