// The fastest ropes only flick the paper, and the drops from each flick are a few tiny birds.
import math { tau }
import ../point { Point, mix }
import ./brush { Brush, curve, sliver }

// The flights grow as the run goes on, until they make a storm.
pub fn paint(edit brush: Brush, earlier_flights: Int) {
  followers = min(2 + earlier_flights / 2, 9)
  bank = brush.dice.wobble(0.45)
  bird(edit brush, Point {}, brush.dice.between(13.0, 19.0), bank)
  for _ in 0..followers {
    place = Point.at_angle(brush.dice.between(0.0, tau))
      * brush.dice.between(26.0, 55.0 + 9.0 * F64(followers))
    bird(edit brush, place, brush.dice.between(5.0, 12.0), bank + brush.dice.wobble(0.3))
  }
}

fn bird(edit brush: Brush, body: Point, span: F64, bank: F64) {
  flap = brush.dice.between(0.0, 1.0)
  tone = min(0.35 + span / 20.0, 1.0)
  for side in [-1.0, 1.0] {
    elbow = Point(side * 0.4, mix(-0.55, -0.65, flap)).turned(bank) * span
    tip = Point(side, mix(0.05, -0.7, flap)).turned(bank) * span
    brush.sweep(curve(body, body + elbow, body + tip), 0.9 + span * 0.15, tone)
  }

  tail = Point(0.0, span * 0.35).turned(bank)
  brush.fill([sliver(body - tail * 0.5, body + tail, span * 0.22)], tone)
}
