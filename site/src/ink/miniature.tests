import ../canvas_model { bare_paper, red_at, winding }
import ../helpers { well_jumped }
import ../land/landscape { Landscape }
import ./strokes

test "a shape leaves as much ink as it has area, whichever way it winds" (
  x: u8,
  y: u8,
  is_reversed: Bool,
) {
  set_time_limit(2m)
  corner = Point(F64(x), F64(y)) / 7.0
  triangle: List<Point> = [corner, corner + Point(300.0, 0.0), corner + Point(110.0, 20.0)]
  var grid = Grid {}
  grid.lay(Dab {
    shapes: [if is_reversed { triangle.reversed() } else { triangle }],
    tone: 0.5,
    mist: none,
  })

  expect grid.ink.sum().is_near(60.0, 1e-6) and grid.steps.all(step => step == 0.0)
}

// A pixel's red, by the slow model. As on a canvas, each dab counts by the share that it covers.
fn modeled_red(dabs: [Dab], column: Int, row: Int) -> F64 {
  places = List.filled_by(144, i => {
    within = Point(F64(i % 12) + 0.5, F64(i / 12) + 0.5) / 12.0
    whole_paper.from + (Point(F64(column), F64(row)) + within) * 5.0
  })

  square = Area { from: places[0], to: places[143] }
  near = dabs.filter(dab => framing.with_dab(area.nothing, dab).overlaps(square))
  var red = bare_paper
  for dab in near {
    turns = places.sum(place => dab.shapes.sum(shape => winding(shape, place)))
    solid = Dab { ..dab, shapes: [square.corners()] }
    red = mix(red, red_at([solid], square.middle(), under: red), min(F64(turns.abs()) / 144.0, 1.0))
  }

  red
}

test "a miniature has the painting's frame and seal, and each stroke's ink" {
  set_time_limit(3m)
  made = well_jumped(512, 34)
  var dabs = List<Dab>()
  mounting = repainting.repaint(made, dab => dabs.push(dab), () => {})
  (small, corner) = (Miniature(made), pixel_at(mounting.frame.from))
  expect (Point(F64(small.width), F64(small.height)) * 5.0 - mounting.frame.size()).length() < 7.1
  expect (mounting.frame.from + small.seal.middle() * 5.0 - mounting.seal_place).length() < 0.01

  var inky_places = 0
  for beat, stroke in made.strokes {
    outline = strokes.dabs(Landscape(512), beat, stroke)[0].shapes[0]
    pixel = pixel_at(outline[outline.size / 4])
    (column, row) = (whole(pixel.x), whole(pixel.y))
    ink = small.ink[(row - whole(corner.y)) * small.width + column - whole(corner.x)]
    expect mix(bare_paper, 20.0, F64(ink) / 255.0).is_near(modeled_red(dabs, column, row), 8.0)
    if ink > 40 { inky_places += 1 }
  }

  expect inky_places >= 30
}
