import ../canvas_model { bare_paper, red_at }
import ../land/landscape { Landscape }
import ../rules/game { Stroke }
import ../rules/spot { Spot }
import ./strokes

const picture = Area { from: Point(0.0, 0.0), to: Point(1000.0, 600.0) }

const clockwise = [
  Point(120.0, 120.0), Point(880.0, 120.0), Point(880.0, 480.0), Point(120.0, 480.0),
]

// The seal's place, found by weighing every dab. Other tests' models use this too.
pub fn place(dabs: [Dab], frame: Area) -> Point {
  var corners = Corners(frame)
  corners.weigh(dabs)
  corners.barest()
}

fn square(middle: Point, side: F64, tone: F64, mist: Mist? = none) -> Dab {
  Dab { shapes: [Area.around(middle, Point(side, side)).corners()], tone, mist }
}

test "the seal takes the corner with least ink, and of equal ones the first from the top left" {
  blots = [each(0..3), each(0..3), each(0..3), each(0..3)]
  var dabs: List<Dab> = [square(picture.middle(), 500.0, 1.0)]
  for i, count in blots { dabs.grow_by(count, square(clockwise[i], 30.1, 0.3)) }
  expect clockwise.find(place(dabs, picture)) == blots.find_where(count => count == blots.min())
}

test "ink counts by its tone and its mist, and only where it's in the corner" {
  // The other corners have 10,000 square units of black each, out of 57,600.
  others = clockwise[1..].map(middle => square(middle, 100.0, 1.0))
  (dab, is_less) = each(
    (square(clockwise[0], 200.0, 0.24), true),
    (square(clockwise[0], 200.0, 0.26), false),
    (square(clockwise[0], 200.0, 1.0, mist: Mist { top: 40.0, bottom: 98.0 }), true),
    (square(clockwise[0], 200.0, 1.0, mist: Mist { top: 40.0, bottom: 102.0 }), false),
    (square(Point(291.0, 120.0), 200.0, 1.0), true),
    (square(Point(289.0, 120.0), 200.0, 1.0), false),
  )

  expect place(others + [dab], picture) == clockwise[if is_less { 0 } else { 1 }]
}

// How much darker than bare paper a corner is, by the slow model of the canvas.
fn darkness(dabs: [Dab], middle: Point) -> F64 {
  places = List.filled_by(400, i => middle + Point(F64(i % 20) - 9.5, F64(i / 20) - 9.5) * 12.0)
  places.sum(it => bare_paper - red_at(dabs, it))
}

test "with a mountain in every corner, the seal takes the one that looks palest" {
  set_time_limit(2m)
  (land, dry) = (Landscape(7), each(0..4))
  var dabs = List<Dab>()
  for i, middle in clockwise {
    stroke = Stroke {
      spot: (middle * 2.0).nearest_spot(),
      clearance: if i == dry { 60 } else { 830 },
      is_on_mark: false,
    }

    dabs.append(strokes.dabs(land, 7, stroke))
  }

  wide = Area { from: Point(120.0, 120.0), to: Point(1880.0, 1080.0) }
  expect place(dabs, wide) == clockwise[dry] * 2.0
  expect clockwise.all(other => darkness(dabs, other * 2.0) >= darkness(dabs, place(dabs, wide)))
}

test "ink that couldn't reach a corner when it was laid is in none, whatever comes later" (
  blots: List<(Spot, u8)>,
) {
  var inked = area.nothing, forgotten = List<Dab>()
  for (spot, side) in blots {
    dab = square(Point.from_spot(spot), F64(side), 1.0)
    inked = framing.with_dab(inked, dab)
    if not could_reach_corner(dab, inked) { forgotten.push(dab) }
  }

  for corner in framing.frame(inked).corners() {
    expect forgotten.all(dab => ink_within(Area.around(corner, corner_size * 2.0), dab) < 0.001)
  }
}

expect not could_reach_corner(square(Point(500.0, 50.0), 100.0, 1.0), picture)
