import ./point { Point }

// An upright rectangle, from its top left corner to its bottom right.
pub data Area { from: Point, to: Point }

pub fn Area.around(middle: Point, size: Point) -> Area {
  Area { from: middle - size / 2.0, to: middle + size / 2.0 }
}

pub fn Area.size(self) -> Point { @to - @from }
pub fn Area.middle(self) -> Point { @from.toward(@to, 0.5) }
