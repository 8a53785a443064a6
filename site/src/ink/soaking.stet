// A stroke's ink soaks in over several frames. This keeps track of what has yet to reach the paper.
import ../land/landscape { Landscape }
import ../rules/game { Stroke }
import ./brush { Dab }
import ./strokes

// A stroke takes about this long to soak in.
const soak_ms = 260.0

pub type WetInk {
  pub readonly strokes_seen: Size = 0,
  pub readonly dabs: List<Dab> = [],
  dabs_per_ms: F64 = 0.0,
}

pub fn WetInk.new() -> WetInk {
  claim result.strokes_seen == 0 and result.dabs.is_empty()

  WetInk {}
}

// The ink of the strokes in `first..end`, in order.
spec fn ink_of(land: Landscape, made: [Stroke], first: Int, end: Int) -> [Dab] {
  range_list(first, end).flat_map(beat => strokes.dabs(land, beat, made[beat]))
}

// Takes up any strokes that are new, and returns the ink that soaks in during this time.
pub fn WetInk.soak(edit self, land: Landscape, made: [Stroke], ms: F64) -> List<Dab> {
  claim identical(result + @dabs, old @dabs + ink_of(land, made, old @strokes_seen, made.size))
  claim @strokes_seen == made.size

  for beat in @strokes_seen..made.size {
    invariant identical(@dabs, old @dabs + ink_of(land, made, old @strokes_seen, beat))

    @dabs.append(strokes.dabs(land, beat, made[beat]))
    @dabs_per_ms = F64(@dabs.size) / soak_ms
  }

  @strokes_seen = made.size
  count = (@dabs_per_ms * ms).ceil().to_int_clamped(0, @dabs.size)
  rest = @dabs.split_off(count)
  replace(edit @dabs, rest)
}

// Returns all of the ink that has yet to soak in.
pub fn WetInk.dry(edit self, land: Landscape, made: [Stroke]) -> List<Dab> {
  claim identical(result, old @dabs + ink_of(land, made, old @strokes_seen, made.size))
  claim @strokes_seen == made.size and @dabs.is_empty()

  soaked = @soak(land, made, 0.0)
  soaked + replace(edit @dabs, [])
}
