// Prints a painting from the album or a link, just as its run's sheet did.
import browser
import ../album/painting { Painting }
import ../area { Area }
import ../ink/repainting
import ./paper { strokes_per_frame }
import ./signature

// Returns the part of the paper that's in the print. If the browser wipes it halfway, this starts
// over.
pub fn print_onto(canvas: HTMLCanvasElement, made: Painting) -> Area {
  loop {
    (seal, surface) = (signature.seal(), paper.bare())
    var strokes_made = 0
    mounted = await repainting.repaint(
      made,
      dab => paper.lay(surface, dab),
      () => {
        strokes_made += 1
        if strokes_made % strokes_per_frame == 0 { _ = await Window.next_frame() }
      },
    )

    if paper.is_wiped(surface) or paper.is_wiped(seal) {
      _ = await Window.next_frame()
      continue
    }

    paper.print(surface, seal, mounted, canvas)

    // A phone only has room for a few sheets, and may be slow to collect them.
    surface.canvas.width = 0
    return mounted.frame
  }
}
