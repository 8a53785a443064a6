// What there is to hear in a run.
import ./ink/strokes { finish }
import ./rules/game { Game }
import ./rules/tempo { cue }

pub type Sound = clack | slap | pluck(pitch: F64, is_ringing: Bool) | gong

// How far a run had got when it was last listened to.
pub data Heard { beat: Int, phase: Int, stroke_count: Int }

pub fn Heard.new(run: Game) -> Heard {
  Heard { beat: run.beat, phase: run.phase, stroke_count: run.strokes.size }
}

// Each stroke is the next note of a pentatonic tune, in semitones above G.
const melody = [
  0, 7, 9, 12, 9, 7, 4, 2, 4, 7, 12, 14, 16, 14, 12, 9, 7, 9, 12, 7, 4, 12, 16, 19, 16, 14, 12, 14,
  9, 7, 9, 12,
]

pub fn sounds_since(heard: Heard, run: Game) -> List<Sound> {
  var sounds = List<Sound>()
  if heard.phase < cue <= run.phase { sounds.push(:clack) }
  if run.beat > heard.beat {
    sounds.push(if run.is_over { :gong } else { :slap })
  }

  for beat in heard.stroke_count..run.strokes.size {
    semitones = melody[beat % melody.size] + (if beat < melody.size { 0 } else { 12 })
    sounds.push(
      :pluck(196.0 * (F64(semitones) / 12.0).exp2(), finish(run.strokes[beat].clearance) == :full)
    )
  }

  sounds
}
