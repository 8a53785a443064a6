// A pine grows up from where the jumper landed.
import math { pi }
import ../point { Point, mix, spread }
import ./brush { Brush, curve, sliver }

pub fn paint(edit brush: Brush, height: F64) {
  lean = brush.dice.wobble(0.3)
  twist = brush.dice.noise()
  trunk = spread(40).map(share => {
    Point(lean * share * share + 0.1 * share * twist.at(share * 3.5), -share) * height
  })

  brush.sweep(trunk, 1.5 + height * 0.035, 1.0)
  var side = brush.dice.side()
  for tier in spread((height / 34.0).to_int_clamped(4, 7)) {
    fork = trunk[mix(17.0, 35.0, tier).to_int_clamped(0, trunk.size - 1)]
    length = height * mix(0.34, 0.13, tier) * brush.dice.between(0.7, 1.2)
    bough(edit brush, fork, side * length, height)
    side = -side
  }

  needles(edit brush, trunk[trunk.size - 1], height)
}

fn bough(edit brush: Brush, fork: Point, reach: F64, height: F64) {
  tip = fork + Point(reach, reach.abs() * brush.dice.between(0.0, 0.3))
  limb = curve(fork, fork + Point(reach * 0.45, -reach.abs() * 0.15), tip)
  brush.sweep(limb, 0.8 + height * 0.013, 0.95)
  for share in [0.5, 0.75, 1.0] {
    along = limb[(share * F64(limb.size)).to_int_clamped(0, limb.size - 1)]
    needles(edit brush, along + Point(0.0, brush.dice.wobble(height * 0.015)), height)
  }
}

// A fan of needles, on a cloud of pale ink.
fn needles(edit brush: Brush, stem: Point, height: F64) {
  radius = (3.0 + height * 0.075) * brush.dice.between(0.8, 1.2)
  cloud = brush.blot(stem - Point(0.0, radius * 0.22), radius * 1.1, radius * 0.42)
  brush.wash(cloud, 0.3 * mix(0.4, 1.0, brush.load))

  var fan = List<List<Point>>()
  for share in spread(mix(6.0, 13.0, brush.load).to_int_clamped(6, 13)) {
    way = Point.at_angle(-pi * share + brush.dice.wobble(mix(0.35, 0.08, brush.load)))
    tip = stem + Point(way.x * 1.2, way.y * 0.75) * (radius * brush.dice.between(0.8, 1.15))
    fan.push(sliver(stem + Point(way.x * radius * 0.2, 0.0), tip, 1.2 + height * 0.004))
  }

  brush.fill(fan, 0.85)
}
