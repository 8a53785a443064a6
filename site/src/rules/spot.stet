// Places where the jumper can stand.
//
// Drawings are measured in units, of which the jumper is about 100 tall. The rules measure in
// hairs, which are thousandths of a unit, so that they can use whole numbers and be exact.

pub const hairs_per_unit = 1000
pub const field_width = 2400 * hairs_per_unit
pub const field_height = 1350 * hairs_per_unit

// A place on the paper, from the top left corner of the field that the jumper keeps to.
pub data Spot { x: Int, y: Int } where 0 <= x <= field_width and 0 <= y <= field_height

// The distance along whichever axis is the longer way, as a king moves in chess.
pub fn Spot.distance_to(self, other: Spot) -> Int {
  max((@x - other.x).abs(), (@y - other.y).abs())
}

// Goes straight toward the goal, and stops there or after `limit` hairs.
pub fn Spot.toward(self, goal: Spot, limit: Int) -> Spot {
  require limit >= 0
  claim @distance_to(result) <= limit
  claim result.distance_to(goal) == max(0, @distance_to(goal) - limit)

  distance = @distance_to(goal)
  if distance <= limit { return goal }
  Spot { x: @x + share(goal.x - @x, limit, distance), y: @y + share(goal.y - @y, limit, distance) }
}

// How much of one axis's gap is closed by going `part` of the `whole` way.
fn share(gap: Int, part: Int, whole: Int) -> Int {
  require 0 <= part < whole and gap.abs() <= whole
  claim min(gap, 0) <= result <= max(gap, 0)
  claim result.abs() <= part and (gap - result).abs() <= whole - part

  gap * part / whole
}

expect Spot { x: 0, y: 90 }.toward(Spot { x: 100, y: 40 }, 10) == Spot { x: 10, y: 85 }
expect Spot { x: 0, y: 90 }.toward(Spot { x: 100, y: 40 }, 500) == Spot { x: 100, y: 40 }
