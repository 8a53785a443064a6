import ../land/landscape { Landscape }
import ../point { Point }
import ../rules/game { Stroke }
import ./sealing

fn expect_repainted(made: Painting) {
  land = Landscape(made.seed, village: made.village)
  var ink = List<Dab>(), inked = area.nothing, laid = List<Dab>()
  for beat, stroke in made.strokes { ink.append(strokes.dabs(land, beat, stroke)) }
  for dab in ink { inked = framing.with_dab(inked, dab) }

  frame = framing.frame(inked)
  repainted = repaint(made, dab => laid.push(dab), () => {})
  expect laid == ink and repainted == Mounting { frame, seal_place: sealing.place(ink, frame) }

  var in_run = mounting.LaidInk()
  for dab in ink { in_run.add(dab) }
  expect in_run.mounting() == repainted
}

test "a repainting has the ink, the frame and the seal's corner that a run would" (made: Painting) {
  set_time_limit(2m)
  expect_repainted(made)
}

test "so has one with birds in every corner" {
  set_time_limit(2m)
  (barest, corners) = (each(0..4), Area { from: Point {}, to: Point(2400.0, 1350.0) }.corners())
  strokes_made = List.filled_by(64, beat => {
    is_in_corner = beat >= 32 and (beat % 4 != barest or beat < 40)
    place = if is_in_corner { corners[beat % 4] } else { Point(1200.0, 700.0) }
    Stroke { spot: place.nearest_spot(), clearance: 830, is_on_mark: false }
  })

  expect_repainted(Painting { seed: 7, village: :monastery, strokes: strokes_made })
}
