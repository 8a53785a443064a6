// How fast the ropes turn, and what their strokes become at each speed.
//
// A beat is the time from one rope's pass to the next. The rules count in ticks, and every beat has
// the same number of them, so a jump quickens along with the ropes.

pub const ticks_per_beat = 1000

// How many ticks of the current beat have gone. A rope passes as this comes round to 0.
pub type Phase = Int where 0 <= it < ticks_per_beat

// The best moment to spring.
pub const cue = 730

// A mark is never more than this many ticks of flight away. Even the shortest jump lasts longer.
pub const ticks_to_mark = 400

pub table Subject | first_beat: Int | title: Str  | one: Str          | many: Str {
  mountain        | 0               | "Mountains" | "mountain"        | "mountains"
  pine            | 8               | "Pines"     | "pine"            | "pines"
  rooftop         | 21              | "Rooftops"  | "rooftop"         | "rooftops"
  birds           | 32              | "Birds"     | "flight of birds" | "flights of birds"
}

// What the rope of this beat paints.
pub fn subject_at(beat: Int) -> Subject {
  Subject.all.last_where(subject => subject.first_beat <= beat) else :mountain
}

pub fn beat_ms(beat: Int) -> Int {
  require beat >= 0
  claim 260 <= result <= 1400

  match beat {
    0..=7 => 1400 - 40 * beat
    8..=20 => 1080 - 24 * (beat - 8)
    21..=31 => 768 - 16 * (beat - 21)
    32..=114 => 592 - 4 * (beat - 32)
    else => 260
  }
}

pub proof fn ropes_never_slow_down(beat: Size) { claim beat_ms(beat + 1) <= beat_ms(beat) }

// How many hairs the jumper can fly in a tick. By the clock, that's 1.25 units a millisecond at
// every tempo, so quicker ropes mean shorter jumps.
pub fn stride(beat: Int) -> Int { beat_ms(beat) * 5 / 4 }

// How far off a mark may be. The jump ends in the next beat, so this goes by that one's stride.
pub fn reach(beat: Int) -> Int { ticks_to_mark * stride(beat + 1) }

expect [0, 7, 8, 20].map(subject_at) == [:mountain, :mountain, :pine, :pine]
expect [21, 31, 32, 9000].map(subject_at) == [:rooftop, :rooftop, :birds, :birds]
expect reach(0) == 680_000 and reach(9000) == 130_000
