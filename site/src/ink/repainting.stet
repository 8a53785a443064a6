// Makes a finished painting's ink again. A link may hold any number of strokes, so this only ever
// has the ink of one. mounting.stet says how that differs from a run, whose picture this must
// match.
import ../album/painting { Painting }
import ../area { Area }
import ./brush { Dab }
import ./framing
import ./mounting { Mounting }
import ./strokes

// `rest` is called each time that a stroke's ink has been made.
pub fn repaint(made: Painting, lay: fn(Dab), rest: fn()) -> Mounting {
  land = made.landscape()
  var inked = area.nothing, extents = List<Area>()
  for beat, stroke in made.strokes {
    var extent = area.nothing
    for dab in strokes.dabs(land, beat, stroke) {
      extent = framing.with_dab(extent, dab)
      lay(dab)
    }

    inked = inked.including(extent.from).including(extent.to)
    extents.push(extent)
    rest()
  }

  Mounting.find(inked, (edit corners) => {
    for beat, extent in extents {
      if not corners.overlap(extent) { continue }
      corners.weigh(strokes.dabs(land, beat, made.strokes[beat]))
      rest()
    }
  })
}
