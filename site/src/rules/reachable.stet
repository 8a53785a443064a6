// Every mark can be reached in time. The proof is a player who reaches it, using only the controls
// that a person has.
import ./game { Game }
import ./jumper { fall_rate, full_lift, push_off, rise_rate }
import ./tempo { cue, stride, ticks_per_beat, ticks_to_mark }

must only panic explicitly

const ticks_up = 1 + (full_lift - push_off) / rise_rate
const ticks_in_a_tap = ticks_up + full_lift / fall_rate

// This works from wherever the jumper stands, at any tempo, however near the next rope is.
pub fn jump_to_mark(edit run: Game) {
  require not run.is_over and run.jumper.motion == :standing
  claim not run.is_over and run.jumper.motion == :standing
  claim run.spot == old run.mark
  claim run.strokes.size == old run.strokes.size + 1
  claim run.strokes[old run.strokes.size].is_on_mark
  claim if old run.phase <= cue {
    run.strokes[old run.strokes.size].clearance >= full_lift * 4 / 5
  }

  claim terminates

  mark = run.mark
  spec beat = run.beat
  while run.phase < cue {
    invariant not run.is_over and run.jumper.motion == :standing
    invariant run.beat == beat and run.mark == mark
    decreases cue - run.phase

    run.tick(mark)
  }

  spec sprang_at = run.phase
  run.press()
  run.release()
  for ticks in 0..ticks_in_a_tap {
    invariant not run.is_over and is_tap_after(run.jumper, ticks)
    invariant (run.beat - beat) * ticks_per_beat + run.phase == sprang_at + ticks
    invariant if ticks < ticks_in_a_tap { run.mark == mark and run.strokes.size == beat }
    invariant if ticks == ticks_in_a_tap { run.strokes[beat].is_on_mark }
    invariant if sprang_at == cue and run.beat > beat { game.clearance_of(run, beat) == 830 }
    invariant run.spot.distance_to(mark) <= max(0, (ticks_to_mark - ticks) * stride(beat + 1))

    run.tick(mark)
  }
}

spec fn is_tap_after(body: jumper.Jumper, ticks: Int) -> Bool {
  not body.is_held
    and if ticks == 0 {
      body.motion == :springing
    } else if ticks < ticks_up {
      body.motion == :rising and body.lift == push_off + rise_rate * (ticks - 1)
    } else if ticks < ticks_in_a_tap {
      body.motion == :falling and body.lift == full_lift - fall_rate * (ticks - ticks_up)
    } else {
      body.motion == :standing
    }
}
