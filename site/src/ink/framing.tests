import ../area
import ../land/landscape { Landscape, Seed }
import ../rules/game { Stroke }
import ../rules/spot { Spot, field_height, field_width }
import ./sealing { seal_size }
import ./strokes

fn is_inside(bounds: Area, place: Point) -> Bool {
  bounds.from.x < place.x < bounds.to.x and bounds.from.y < place.y < bounds.to.y
}

fn holds(bounds: Area, dabs: [Dab]) -> Bool {
  dabs.all(dab => dab.shapes.all(shape => shape.all(corner => is_inside(bounds, corner))))
}

test "even a stroke in a corner of the field stays on the paper" (seed: Seed) {
  land = Landscape(seed)
  for spot in [Spot { x: 0, y: 0 }, Spot { x: field_width, y: field_height }] {
    for beat in [0, seed % 40] {
      expect holds(whole_paper, strokes.dabs(land, beat, Stroke {
        spot,
        clearance: seed % 1000,
        is_on_mark: false,
      }))
    }
  }
}

test "the frame cuts off no ink" (seed: Seed, first: Stroke, later: Stroke) {
  land = Landscape(seed)
  dabs = strokes.dabs(land, 0, first) + strokes.dabs(land, 1 + seed % 40, later)
  var inked = area.nothing
  for dab in dabs { inked = with_dab(inked, dab) }

  trimmed = frame(inked)
  seal = Area.around(sealing.place(dabs, trimmed), Point(seal_size, seal_size))
  expect holds(trimmed, dabs) and seal.corners().all(corner => is_inside(trimmed, corner))
}
