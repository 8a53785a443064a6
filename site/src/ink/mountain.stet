// A mountain is one broad sweep along its skyline, from which the ink runs down into mist.
import ../land/ridge { Ridge, Summit }
import ../point { Point, ease, mix, spread }
import ./brush { Brush, Mist, curve, ribbon }

pub fn paint(edit brush: Brush, shape: Ridge) {
  count = (shape.width / 5.0).to_int_clamped(40, 300)
  skyline = spread(count).map(share => shape.crest(share * 2.0 - 1.0))
  breadth = (6.0 + shape.height / 55.0) * mix(0.6, 1.0, shape.nearness)
  is_shore = shape.height < 260.0 and shape.nearness > 0.5
  brush.mist = Mist { top: 0.0, bottom: shape.foot() * (if is_shore { 1.25 } else { 0.95 }) }

  if shape.nearness < 0.3 {
    drag_sideways(edit brush, shape, skyline)
    bleed(edit brush, shape, skyline)
    return
  }

  for crag in crags(skyline) {
    brush.sweep(crag, breadth * brush.dice.between(0.6, 1.1), shape.nearness)
  }

  drag_sideways(edit brush, shape, skyline)
  bleed(edit brush, shape, skyline)
  for summit in shape.summits { spur(edit brush, shape, summit, breadth * 0.55) }
  moss(edit brush, shape, breadth * 0.2 + 2.2)
  if is_shore { shoreline(edit brush, shape) }
}

// Cuts the skyline at each of its deeper notches, where a painter would lift the brush.
fn crags(skyline: [Point]) -> List<List<Point>> {
  var pieces = List<List<Point>>(), start = 0
  for i in 12..skyline.size - 12 {
    if i - start < 12 or skyline[i - 7..i + 8].any(near => near.y > skyline[i].y) { continue }
    pieces.push(skyline[start..i + 2])
    start = i - 1
  }

  pieces.push(skyline[start..])
  pieces
}

// The side of the rope leaves a wide band of streaks below the skyline.
fn drag_sideways(edit brush: Brush, shape: Ridge, skyline: [Point]) {
  pressure = brush.dice.noise()
  band = shape.height * 0.2
  for depth in spread(22) {
    contact = brush.dice.noise()
    track = skyline.map(top => {
      sunk = depth * (0.65 + 0.6 * pressure.at(top.x / 130.0))
      inside(shape, Point(top.x * (1.0 - 0.1 * sunk), top.y + band * sunk))
    })

    widths = skyline.map(top => {
      touch = contact.rough(top.x / mix(30.0, 90.0, brush.load)) + mix(0.15, 0.6, brush.load)
      ease(touch - depth * 0.5, 0.0, 0.4) * band / mix(45.0, 16.0, brush.load)
    })

    brush.fill(
      [ribbon(track, widths)],
      shape.nearness * mix(0.85, 0.3, brush.load) * (1.0 - 0.8 * depth),
    )
  }
}

// Thin washes hang from the skyline, each lower than the last, so the ink is deepest at the top.
fn bleed(edit brush: Brush, shape: Ridge, skyline: [Point]) {
  layers = mix(6.0, 18.0, shape.nearness).to_int_clamped(1, 20)
  for depth in spread(layers) {
    cloud = brush.dice.noise()
    hem = skyline.reversed().map(top => {
      fraying = mix(0.45, 0.03, brush.load) * cloud.at(top.x / 7.0)
      drop = mix(0.1, 1.0, depth.pow(1.2)) * (1.0 + 0.4 * cloud.rough(top.x / 110.0) + fraying)
      Point(top.x, mix(top.y, shape.foot(), min(drop, 1.05)))
    })

    brush.wash(skyline + hem, 0.032)
  }
}

// A spur winds down from a summit toward the viewer, and has one side in shadow.
fn spur(edit brush: Brush, shape: Ridge, summit: Summit, breadth: F64) {
  top = shape.crest(summit.at)
  fall = (shape.foot() - top.y) * brush.dice.between(0.6, 0.8)
  inward = if summit.at > 0.0 { -1.0 } else { 1.0 }
  drift = inward * summit.breadth * shape.width * brush.dice.between(0.25, 0.45)
  wander = brush.dice.noise()
  path = spread(50).map(share => {
    sway = wander.rough(share * 5.0) * ease(share, 0.0, 0.2) * fall * 0.09
    inside(shape, top + Point(drift * share.pow(1.2) + sway, fall * share))
  })

  for depth in spread(7) {
    cloud = brush.dice.noise()
    edge = List.filled_by(path.size, i => {
      share = F64(i) / F64(path.size - 1)
      reach =
        mix(0.12, 1.0, depth) * 4.0 * share * (1.0 - share) * (1.0 + 0.6 * cloud.rough(share * 7.0))
      inside(shape, path[i] + Point(-inward * shape.width * 0.06, fall * 0.22) * reach)
    })

    brush.wash(path + edge.reversed(), 0.045 * shape.nearness)
  }

  brush.sweep(path, breadth, shape.nearness * 0.8)
  wrinkles(edit brush, shape, path, Point(-inward * shape.width * 0.05, fall * 0.24))
}

// Fine lines that run off a spur, which painters call hemp fibers.
fn wrinkles(edit brush: Brush, shape: Ridge, path: [Point], slope: Point) {
  for _ in 0..(slope.y / 7.0).to_int_clamped(3, 12) {
    from = brush.dice.pick(path)
    run = slope.turned(brush.dice.wobble(0.2)) * brush.dice.between(0.4, 1.25)
    fiber = curve(from, from + Point(run.x * 0.7, run.y * 0.35), from + run)
    width = brush.dice.between(1.6, 4.0)
    brush.sweep(
      fiber.map(it => inside(shape, it)),
      width,
      shape.nearness * brush.dice.between(0.2, 0.5),
    )
  }
}

fn inside(shape: Ridge, place: Point) -> Point {
  Point(place.x, min(max(place.y, shape.crest(place.x * 2.0 / shape.width).y), shape.foot()))
}

// Clusters of dots, which read as distant trees.
fn moss(edit brush: Brush, shape: Ridge, size: F64) {
  var dots = List<List<Point>>()
  for _ in 0..9 {
    cluster = brush.dice.wobble(0.7)
    for _ in 0..4 {
      place =
        shape.crest(cluster + brush.dice.wobble(0.035)) + Point(0.0, brush.dice.wobble(size * 2.5))
      radius = size * brush.dice.between(0.5, 1.2) * mix(0.6, 1.0, brush.load)
      dots.push(brush.blot(place, radius * 1.5, radius * 0.8))
    }
  }

  brush.fill(dots, shape.nearness * 0.85)
}

fn shoreline(edit brush: Brush, shape: Ridge) {
  brush.mist = none
  for row in spread(4) {
    middle = Point(brush.dice.wobble(0.28) * shape.width, shape.foot() - 6.0 + row * 36.0)
    half = Point(shape.width * brush.dice.between(0.08, 0.2), 0.0)
    ripple = curve(middle - half, middle + Point(0.0, brush.dice.wobble(7.0)), middle + half)
    brush.sweep(ripple, 3.0, shape.nearness * mix(0.45, 0.2, row))
  }
}
