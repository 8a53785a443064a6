// The shape of a mountain.
import ../chance { Dice, Noise }
import ../point { Point, ease, mix }

// `at` runs from -1 at the mountain's left foot to 1 at its right, and the main summit's `rise`
// is 1.
pub data Summit { at: F64, rise: F64, breadth: F64 }

// `nearness` is 0 for a pale shape on the horizon, and 1 for a dark one in the foreground.
// `roundness` is 0 for a spire, and 1 for a dome.
pub data Ridge {
  width: F64,
  height: F64,
  nearness: F64,
  roundness: F64,
  summits: List<Summit>,
  crags: Noise,
}

pub fn Ridge.new(width: F64, height: F64, nearness: F64, roundness: F64, edit dice: Dice) -> Ridge {
  // A low hill can be lopsided, but a tall peak would look as if it were toppling.
  peak = dice.wobble(if height < 350.0 { 0.38 } else { 0.15 })
  side = dice.side()
  var summits: List<Summit> = [Summit { at: peak, rise: 1.0, breadth: dice.between(0.36, 0.46) }]
  for (offset, rise) in [(0.27, 0.76), (-0.34, 0.58), (0.53, 0.42), (-0.6, 0.28)] {
    summits.push(Summit {
      at: mix(peak, (side * offset).sign(), offset.abs()) + dice.wobble(0.05),
      rise: rise + dice.wobble(0.15),
      breadth: dice.between(0.24, 0.36),
    })
  }

  Ridge { width, height, nearness, roundness, summits, crags: dice.noise() }
}

// A point of the skyline, from the middle of the mountain.
pub fn Ridge.crest(self, at: F64) -> Point {
  rise = @summits.map(summit => @rise_of(summit, at)).max() else 0.0
  rugged = rise + 0.065 * @crags.rough(at * 11.0) * ease(rise, 0.0, 0.4)
  Point(at * @width / 2.0, @height * (0.5 - rugged * ease(1.0 - at.abs(), -0.05, 0.2)))
}

fn Ridge.rise_of(self, summit: Summit, at: F64) -> F64 {
  away = (at - summit.at).abs() / summit.breadth
  summit.rise * (-1.3 * away.pow(mix(1.15, 2.6, @roundness))).exp()
}

pub fn Ridge.foot(self) -> F64 { @height / 2.0 }
