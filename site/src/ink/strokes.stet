// Turns the strokes of a run into ink.
import ../chance { Dice }
import ../land/landscape { Landscape }
import ../point { Point, ease }
import ../rules/game { Stroke }
import ../rules/jumper { Lift, full_lift }
import ../rules/tempo { Subject }
import ./birds
import ./brush { Brush, Dab }
import ./mountain
import ./pine
import ./rooftop

const least_for_full = 720
const least_for_thin = 450

pub type Finish = full | thin | dry

pub fn finish(clearance: Lift) -> Finish {
  // reachable.stet shows that a tap on the cue gets this far up.
  claim if clearance >= full_lift * 4 / 5 { result == :full }
  claim if clearance <= full_lift / 4 { result == :dry }

  if clearance >= least_for_full {
    :full
  } else if clearance >= least_for_thin {
    :thin
  } else {
    :dry
  }
}

// The ink of one stroke, in the order that it reaches the paper.
pub fn dabs(land: Landscape, beat: Int, stroke: Stroke) -> List<Dab> {
  load = ease(F64(stroke.clearance), 250.0, F64(least_for_full))
  var loaded = Brush { dice: Dice(land.seed, beat + 1), load }
  match land.motif(beat) {
    :mountain(shape) => mountain.paint(edit loaded, shape)
    :pine(height) => pine.paint(edit loaded, height)
    :rooftop(building, size) => rooftop.paint(edit loaded, building, size)
    :birds => birds.paint(edit loaded, beat - Subject.birds.first_beat)
  }

  loaded.dabs.map(dab => dab.moved_by(Point.from_spot(stroke.spot)))
}
