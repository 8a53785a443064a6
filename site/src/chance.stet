// Randomness that a seed repeats, so that a landscape can be shared and a stroke drawn again.
import random
import ./point { ease, mix }

pub type Dice { source: random.Rng }

// Each stream of a seed has its own numbers.
pub fn Dice.new(seed: Int, stream: Int) -> Dice { Dice { source: random.stream(seed, stream) } }

pub fn Dice.between(edit self, low: F64, high: F64) -> F64 { mix(low, high, @source.float()) }
pub fn Dice.wobble(edit self, most: F64) -> F64 { @between(-most, most) }

pub fn Dice.side(edit self) -> F64 {
  if @source.chance(0.5) { 1.0 } else { -1.0 }
}

pub fn Dice.pick<T: Copy>(edit self, choices: [T]) -> T { choices[@source.below(choices.size)] }
pub fn Dice.noise(edit self) -> Noise { Noise { offset: @between(0.0, F64(knot_count)) } }

// A curve that wanders smoothly between -1 and 1, and turns about once in each unit.
pub type Noise { offset: F64 }

const knot_count = 512
const knots = roll_knots()

fn roll_knots() -> List<F64> {
  var dice = Dice(1, 0)
  List.filled_by(knot_count, _ => dice.wobble(1.0).round_to(3))
}

pub fn Noise.at(self, position: F64) -> F64 {
  along = position + @offset
  knot = along.floor().to_int_clamped(-1_000_000_000, 1_000_000_000).floor_mod(knot_count)
  mix(knots[knot], knots[(knot + 1) % knot_count], ease(along - along.floor(), 0.0, 1.0))
}

// The same curve with finer detail on it, as a rock's edge has.
pub fn Noise.rough(self, position: F64) -> F64 {
  0.58 * @at(position) + 0.28 * @at(position * 2.3 + 71.0) + 0.14 * @at(position * 5.1 + 193.0)
}

test "noise is smooth, and stays between -1 and 1" (seed: u16, step: i16) {
  var dice = Dice(seed, 0)
  noise = dice.noise()
  position = F64(step) / 10.0
  expect noise.rough(position).abs() <= 1.0
  expect noise.at(position).is_near(noise.at(position + 0.01), 0.031)
}
