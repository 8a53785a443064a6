// Buildings and boats. Each stands on the place where the jumper landed.
import ../land/villages { Building }
import ../point { Point, ease, mix, spread }
import ./brush { Brush, curve, line, sliver }

pub fn paint(edit brush: Brush, building: Building, size: F64) {
  match building {
    :cottage => storey(edit brush, 0.0, size * 0.9, size * 0.2, size * 0.2, ridge: 0.6)
    :pavilion => {
      storey(edit brush, 0.0, size * 0.9, size * 0.36, size * 0.3, ridge: 0.05)
      finial(edit brush, -size * 0.62, size * 0.18)
    }
    :hall => {
      storey(edit brush, 0.0, size * 1.35, size * 0.24, size * 0.14, ridge: 0.62)
      storey(edit brush, -size * 0.38, size * 1.05, size * 0.13, size * 0.22, ridge: 0.55)
    }
    :pagoda => pagoda(edit brush, size)
    :boat => boat(edit brush, size)
  }

  if building == :boat { ripples(edit brush, size) } else { bank(edit brush, size) }
}

fn pagoda(edit brush: Brush, size: F64) {
  for level in spread(5) {
    ridge = if level < 1.0 { 0.45 } else { 0.08 }
    storey(
      edit brush,
      -level * size * 1.2,
      size * mix(0.95, 0.5, level),
      size * 0.18,
      size * 0.12,
      ridge: ridge,
    )
  }

  finial(edit brush, -size * 1.47, size * 0.32)
}

// A roof with upturned eaves, and the posts below it. `ridge` is the top's share of the width.
fn storey(edit brush: Brush, floor: F64, width: F64, wall: F64, roof: F64, ridge: F64 = 0.5) {
  eaves = floor - wall
  corner = Point(width / 2.0, eaves - width * 0.05)
  peak = Point(width * ridge / 2.0, eaves - roof)
  right = curve(peak, Point(mix(peak.x, corner.x, 0.3), eaves - roof * 0.2), corner)
  left = right.map(flipped)
  lip = curve(corner, Point(0.0, eaves + width * 0.07), flipped(corner))

  brush.sweep(lip, 3.6, 1.0)
  brush.sweep(curve(flipped(peak), Point(0.0, peak.y + 3.0), peak), 4.2, 1.0)
  brush.sweep(left, 2.8, 1.0)
  brush.sweep(right, 2.8, 1.0)
  brush.wash(right + lip + left.reversed(), 0.5)

  tiles = spread(9).map(share => {
    sliver(flipped(peak).toward(peak, share), Point(width * (share - 0.5) * 0.8, eaves), 1.6)
  })

  brush.fill(tiles, 0.5)

  for across in [-0.32, -0.11, 0.11, 0.32] {
    brush.sweep(line(Point(width * across, eaves), Point(width * across, floor + 1.0)), 2.2, 0.85)
  }

  (lintel, sill) = (Point(width * 0.06, eaves + wall * 0.35), Point(width * 0.06, floor))
  brush.wash([flipped(lintel), lintel, sill, flipped(sill)], 0.6)
}

fn flipped(place: Point) -> Point { Point(-place.x, place.y) }

fn finial(edit brush: Brush, base: F64, height: F64) {
  brush.sweep(line(Point(0.0, base), Point(0.0, base - height)), 3.4, 1.0)
}

// A sampan with a round awning, and someone poling it from the stern.
fn boat(edit brush: Brush, size: F64) {
  long = size * brush.dice.side()
  brush.sweep(
    curve(
      Point(-long * 0.55, -size * 0.1),
      Point(0.0, size * 0.08),
      Point(long * 0.6, -size * 0.14),
    ),
    7.5,
    1.0,
  )

  awning =
    curve(Point(-long * 0.12, -2.0), Point(long * 0.08, -size * 0.42), Point(long * 0.3, -5.0))
  brush.sweep(awning, 3.0, 1.0)
  brush.wash(awning, 0.45)

  stern = Point(-long * 0.36, -size * 0.05)
  head = stern + Point(long * 0.04, -size * 0.22)
  brush.sweep(line(stern, head), 6.0, 1.0)
  brush.fill([sliver(head + Point(0.0, 2.0), head - Point(0.0, 5.0), size * 0.16)], 0.9)
  brush.sweep(
    line(head + Point(long * 0.1, -size * 0.1), stern + Point(-long * 0.3, size * 0.16)),
    1.5,
    0.9,
  )
}

fn ripples(edit brush: Brush, size: F64) {
  for row in spread(2) {
    middle = Point(brush.dice.wobble(size * 0.2), 4.0 + row * 10.0)
    half = Point(size * mix(0.85, 0.5, row), 0.0)
    brush.sweep(line(middle - half, middle + half), mix(5.0, 2.5, row), 0.3)
  }
}

// A low mound, which is level under the building and slopes down to the water on either side.
fn bank(edit brush: Brush, size: F64) {
  (left, right) = (-size * brush.dice.between(0.95, 1.25), size * brush.dice.between(0.95, 1.25))
  waterline = size * 0.28
  bumps = brush.dice.noise()
  brow = spread(48).map(share => {
    slope = ease((share - 0.5).abs(), 0.2, 0.55)
    Point(
      mix(left, right, share),
      mix(-3.0, waterline, slope) + bumps.rough(share * 9.0) * size * 0.06,
    )
  })

  // Each wash reaches lower than the last, so the ink is deepest at the building's foot.
  for depth in [0.35, 0.6, 0.85, 1.1] {
    shore = brush.dice.noise()
    hem = brow.reversed().map(top => {
      Point(top.x, mix(top.y, waterline, depth * (1.0 + 0.3 * shore.rough(top.x / 30.0))))
    })

    brush.wash(brow + hem, 0.075)
  }

  brush.sweep(brow, 4.0, 0.7)
  var stones = List<List<Point>>()
  for side in [brow[3..12], brow[36..45]] {
    for _ in 0..3 {
      radius = brush.dice.between(1.5, 3.0)
      stones.push(brush.blot(brush.dice.pick(side), radius * 1.5, radius))
    }
  }

  brush.fill(stones, 0.7 * mix(0.5, 1.0, brush.load))
}
