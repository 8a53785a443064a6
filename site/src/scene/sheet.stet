// A run's sheet of paper, as a canvas on which the ink builds up. Nothing is ever drawn on it but
// strokes. The seal lies loose on it, and is only stamped on a print.
import browser
import ../area { Area }
import ../ink/brush { Dab }
import ../ink/framing { whole_paper }
import ../ink/mounting { LaidInk, Mounting }
import ../ink/soaking { WetInk }
import ../land/landscape { Landscape }
import ../rules/game { Game, Stroke }
import ./drawing { Pen }
import ./paper { lay }
import ./signature

pub type Sheet {
  surface: Pen,
  wet: WetInk = WetInk(),
  laid: LaidInk = LaidInk(),
  pub readonly seal: Pen,
  // This is none until the painting is finished.
  pub readonly mounted: Mounting? = none,
}

pub fn Sheet.new() -> Sheet { Sheet { seal: signature.seal(), surface: paper.bare() } }

pub fn Sheet.canvas(self) -> HTMLCanvasElement { @surface.canvas }

pub fn Sheet.is_wiped(self) -> Bool { paper.is_wiped(@surface) or paper.is_wiped(@seal) }

pub fn Sheet.clear(edit self) {
  @wet = WetInk()
  @laid = LaidInk()
  @mounted = none
  paper.spread(@surface, whole_paper)
}

// Takes up any strokes that are new, and lets their ink soak in for a while.
pub fn Sheet.soak(edit self, land: Landscape, made: [Stroke], ms: F64) {
  claim @wet.strokes_seen == made.size
  claim after WetInk.soak(_, _, _, _) returned soaked { Sheet.lay_all(dabs: soaked) called }
  claim WetInk.soak.calls.size == 1 and Sheet.lay_all.calls.size == 1
  claim never uses lay except [Sheet.lay_all]

  @lay_all(@wet.soak(land, made, ms))
}

// Dries the last of the ink, finds the seal its corner, and returns the part to keep.
pub fn Sheet.finish(edit self, land: Landscape, run: Game) -> Area {
  claim @wet.strokes_seen == run.strokes.size and @wet.dabs.is_empty()
  claim after WetInk.dry(_, _, _) returned dried { Sheet.lay_all(dabs: dried) called }
  claim WetInk.dry.calls.size == 1 and Sheet.lay_all.calls.size == 1
  claim never uses lay except [Sheet.lay_all]

  @lay_all(@wet.dry(land, run.strokes))
  found = @laid.mounting()
  @mounted = found
  found.frame
}

pub fn Sheet.print_onto(self, canvas: HTMLCanvasElement) {
  if @mounted is some(mounted) { paper.print(@surface, @seal, mounted, canvas) }
}

fn Sheet.lay_all(edit self, dabs: [Dab]) {
  claim lay.calls.size == dabs.size
  claim before lay(_, laid) { identical(laid, dabs[lay.calls.size]) }

  for dab in dabs {
    @laid.add(dab)
    lay(@surface, dab)
  }
}
