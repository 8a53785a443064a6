// How much paper there is, and how much of it a finished painting keeps.
import ../area { Area }
import ../point { Point }

// The paper goes on past the jumper's field, so that a stroke made at the edge has room.
pub const whole_paper = Area { from: Point(-860.0, -580.0), to: Point(3260.0, 1830.0) }
