// Where the two turners are, and the curve of the ropes between them.
import math { pi }
import ../point { Point, mix, spread, units }
import ../rules/game { Game }
import ../rules/ropes { Rope, skim_height, top_height }

pub const half_span = 205.0
const furthest_behind = 105.0
const axle_height = units(skim_height + top_height) / 2.0

// Something in the air, over a place on the paper.
pub data Aloft { place: Point, height: F64 }

// `middle` is halfway between the two, and `walked` is how far they've come, which moves their
// feet.
pub data Turners { middle: Point, walked: F64 = 0.0 }

pub fn Turners.keep_up(edit self, run: Game, ms: F64) {
  goal = Point.from_spot(run.spot)
  lag = (@middle - goal) * (-ms / 150.0).exp()
  next = goal + lag * (furthest_behind / max(lag.length(), furthest_behind))
  @walked += min((next - @middle).length(), ms * 0.3)
  @middle = next
}

// `side` is -1 for the turner on the left, and 1 for the one on the right.
pub fn Turners.hand(self, run: Game, rope: Rope, side: F64) -> Aloft {
  belly = run.belly(rope)
  Aloft {
    place: @middle + Point(side * half_span, units(belly.swing) * 0.2),
    height: mix(axle_height, units(belly.height), 0.22) - 14.0,
  }
}

// However far behind the turners are, they swing the middle of the rope round the jumper. With a
// `slack` of 1, it has dropped to the paper.
pub fn Turners.rope_curve(self, run: Game, rope: Rope, slack: F64 = 0.0) -> List<Aloft> {
  belly = run.belly(rope)
  under = Point.from_spot(run.spot)
    + Point(0.0, units(belly.swing) + slack * (22.0 - units(belly.height) * 0.4))
  (left, right) = (@hand(run, rope, -1.0), @hand(run, rope, 1.0))
  spread(41).map(share => {
    bulge = (pi * share).sin()
    Aloft {
      place: Point(
        mix(left.place.x, right.place.x, share) + (under.x - @middle.x) * bulge,
        mix(left.place.y, under.y, bulge),
      ),
      height: mix(
        mix(left.height, units(belly.height), bulge),
        left.height * (1.0 - bulge).powi(3),
        slack,
      ),
    }
  })
}
