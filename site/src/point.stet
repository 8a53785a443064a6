import ./rules/spot { Spot, field_height, field_width, hairs_per_unit }

// A position or a direction on the paper or the screen, with y pointing down.
pub data Point { x: F64 = 0.0, y: F64 = 0.0 }
pub Point is vector

pub fn Point.new(x: F64, y: F64) -> Point { Point { x, y } }
pub fn Point.at_angle(angle: F64) -> Point { Point(angle.cos(), angle.sin()) }
pub fn Point.from_spot(place: Spot) -> Point { Point(units(place.x), units(place.y)) }

pub fn Point.length(self) -> F64 { (@x * @x + @y * @y).sqrt() }
pub fn Point.angle(self) -> F64 { @y.atan2(@x) }
pub fn Point.toward(self, goal: Point, share: F64) -> Point { self + (goal - self) * share }

pub fn Point.turned(self, angle: F64) -> Point {
  turn = Point.at_angle(angle)
  Point(@x * turn.x - @y * turn.y, @x * turn.y + @y * turn.x)
}

// The direction at right angles to this one, with a length of 1.
pub fn Point.across(self) -> Point { Point(-@y, @x) / max(@length(), 1e-9) }

pub fn Point.nearest_spot(self) -> Spot {
  Spot {
    x: (@x * F64(hairs_per_unit)).to_int_clamped(0, field_width),
    y: (@y * F64(hairs_per_unit)).to_int_clamped(0, field_height),
  }
}

pub fn units(hairs: Int) -> F64 { F64(hairs) / F64(hairs_per_unit) }
pub fn mix(from: F64, to: F64, share: F64) -> F64 { from + (to - from) * share }

// Rises smoothly from 0 to 1 as `value` goes from `low` to `high`.
pub fn ease(value: F64, low: F64, high: F64) -> F64 {
  share = ((value - low) / (high - low)).clamp(0.0, 1.0)
  share * share * (3.0 - 2.0 * share)
}

// Evenly spaced numbers, from 0 to 1.
pub fn spread(count: Size) -> List<F64> {
  List.filled_by(count, i => F64(i) / F64(max(count - 1, 1)))
}

expect spread(3) == [0.0, 0.5, 1.0]
expect [0.0, 3.0, 9.0].map(value => ease(value, 2.0, 4.0)) == [0.0, 0.5, 1.0]
expect Point(-5.0, 12.5).nearest_spot() == Spot { x: 0, y: 12_500 }
