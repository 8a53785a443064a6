import ../canvas_model { bare_paper, red_at }
import ../land/landscape { Seed }
import ../land/villages { Village }
import ../rules/spot { Spot }

fn stroke_with(clearance: Lift) -> Stroke {
  Stroke { spot: Spot { x: 1_200_000, y: 700_000 }, clearance, is_on_mark: true }
}

// The shoelace formula.
fn area_of(shape: [Point]) -> F64 {
  var twice = 0.0
  for i, corner in shape {
    next = shape[(i + 1) % shape.size]
    twice += corner.x * next.y - next.x * corner.y
  }

  twice.abs() / 2.0
}

fn ink_in(seed: Seed, beat: Int, clearance: Lift) -> F64 {
  dabs(Landscape(seed), beat, stroke_with(clearance)).sum(dab => dab.tone * dab.shapes.sum(area_of))
}

expect [60, 449, 450, 719, 720, 1000].map(it => finish(it))
  == [:dry, :dry, :thin, :thin, :full, :full]

test "better timing leaves more ink, and the worst still leaves some" {
  (seed, beat) = (each(1, 2, 3), each(0, 7, 8, 20, 21, 31, 32, 500))
  (dry, thin, full) = (ink_in(seed, beat, 60), ink_in(seed, beat, 520), ink_in(seed, beat, 900))
  expect full * 0.1 < dry < full * 0.7 and dry < thin < full
}

test "a stroke goes where the jumper landed" {
  beat = each(0, 8, 21, 31, 32)
  here = dabs(Landscape(1), beat, stroke_with(900))
  there =
    dabs(Landscape(1), beat, Stroke { ..stroke_with(900), spot: Spot { x: 900_000, y: 750_000 } })
  expect here.size == there.size and here.size > 0
  for i, dab in here {
    expect (there[i].shapes[0][0] - dab.shapes[0][0] - Point(-300.0, 50.0)).length() < 0.001
  }
}

test "a building's stroke has ground beneath it, however dry, and a boat's has water" (
  seed: Seed,
  village: Village,
  clearance: Lift,
) {
  (land, stroke) = (Landscape(seed, village: village), stroke_with(clearance))
  for beat in 21..32 {
    ink = dabs(land, beat, stroke)
    beneath = List.filled_by(12, i => Point(F64(i % 3 - 1) * 30.0, F64(i / 3 + 1) * 4.5))
    is_grounded =
      beneath.all(it => red_at(ink, Point.from_spot(stroke.spot) + it) < bare_paper - 5.0)
    expect is_grounded == (land.motif(beat) is not :rooftop(:boat, _))
  }
}

test "on the marks, no building's bank reaches a boat" (seed: Seed, village: Village) {
  land = Landscape(seed, village: village)
  stops = land.route().opening
  for beat in 21..29 {
    ink = dabs(land, beat, Stroke { ..stroke_with(830), spot: stops[beat] })
    for boat in stops[29..32] {
      for along in [-70.0, 0.0, 70.0] {
        expect red_at(ink, Point.from_spot(boat) + Point(along, 0.0)) == bare_paper
      }
    }
  }
}
