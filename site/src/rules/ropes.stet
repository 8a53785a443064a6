// Where the middle of each rope is. The rules catch the jumper by this, and the picture draws the
// ropes through it, so the two can't disagree.
import ./tempo { Phase, ticks_per_beat }

// These are in hairs. At the bottom of its turn a rope skims the paper, at the height of an ankle.
pub const skim_height = 7000
pub const top_height = 227_000
pub const widest_swing = 62_000

pub type Rope = first | second

// The middle of a rope, which the turners keep in line with the jumper. `swing` is how far in front
// of the jumper it is.
pub data Belly { swing: Int, height: Int }

// The rope that reaches the paper at the end of this beat.
pub fn coming_down(beat: Int) -> Rope {
  if beat % 2 == 0 { :first } else { :second }
}

// The ropes turn opposite ways, so both swing out to the same side, where one passes the other.
pub fn belly(rope: Rope, beat: Int, phase: Phase) -> Belly {
  out = widest_swing * 4 * phase * (ticks_per_beat - phase) / (ticks_per_beat * ticks_per_beat)
  Belly {
    swing: if beat % 2 == 0 { -out } else { out },
    height: if rope == coming_down(beat) {
      top_height - climb(phase)
    } else {
      skim_height + climb(phase)
    },
  }
}

// This curve is within a hundredth of the cosine that a true circle would give.
fn climb(phase: Phase) -> Int {
  eased = phase * phase * (3 * ticks_per_beat - 2 * phase)
  (top_height - skim_height) * eased / (ticks_per_beat * ticks_per_beat * ticks_per_beat)
}

// Whether the rope is against the feet of someone whose soles are at this height.
pub fn Belly.touches(self, soles: Int) -> Bool {
  @swing == 0 and soles <= @height <= soles + skim_height
}

test "a rope never leaps from one place to another" {
  rope = each(Rope.first, Rope.second)
  for tick in 0..2 * ticks_per_beat {
    before = belly(rope, tick / ticks_per_beat, tick % ticks_per_beat)
    after = belly(rope, (tick + 1) / ticks_per_beat, (tick + 1) % ticks_per_beat)
    expect (after.swing - before.swing).abs() < 400 and (after.height - before.height).abs() < 400
  }
}
