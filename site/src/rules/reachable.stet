// Every mark can be reached in time. The proof is a player who reaches it, using only the controls
// that a person has.
import ./game { Game }
import ./jumper { fall_rate, float_rate, full_lift, push_off, rise_rate }
import ./spot { Spot }
import ./tempo { cue, stride, ticks_per_beat, ticks_to_mark }

must only panic explicitly

const ticks_up = 1 + (full_lift - push_off) / rise_rate
const ticks_in_a_tap = ticks_up + full_lift / fall_rate

// A mark only ever appears at a landing (see `Game.tick`), so this covers every mark of every run.
pub fn reach_mark(edit run: Game) {
  require not run.is_over and not run.jumper.is_airborne()
  claim has_painted_mark(old run, run)
  claim terminates

  if run.jumper.motion == :standing { jump_to_mark(edit run) } else { float_to_mark(edit run) }
}

spec fn has_painted_mark(before: Game, after: Game) -> Bool {
  not after.is_over
    and after.jumper.motion == :standing
    and after.strokes.size == before.strokes.size + 1
    and after.strokes[before.strokes.size].spot == before.mark
    and after.strokes[before.strokes.size].is_on_mark
}

// This works from wherever the jumper stands, at any tempo, however near the next rope is.
pub fn jump_to_mark(edit run: Game) {
  require not run.is_over and run.jumper.motion == :standing
  claim has_painted_mark(old run, run)
  claim run.spot == old run.mark
  claim if old run.phase <= cue {
    run.strokes[old run.strokes.size].clearance >= full_lift * 4 / 5
  }

  claim terminates

  mark = run.mark
  spec beat = run.beat
  while run.phase < cue {
    invariant not run.is_over and run.jumper.motion == :standing
    invariant run.beat == beat and run.mark == mark
    decreases cue - run.phase

    run.tick(mark)
  }

  spec sprang_at = run.phase
  run.press()
  run.release()
  for ticks in 0..ticks_in_a_tap {
    invariant not run.is_over and is_tap_after(run.jumper, ticks)
    invariant (run.beat - beat) * ticks_per_beat + run.phase == sprang_at + ticks
    invariant if ticks < ticks_in_a_tap { run.mark == mark and run.strokes.size == beat }
    invariant if ticks == ticks_in_a_tap {
      run.strokes[beat].is_on_mark and run.strokes[beat].spot == mark
    }

    invariant if sprang_at == cue and run.beat > beat { game.clearance_of(run, beat) == 830 }
    invariant is_on_course(run.spot, mark, beat, ticks)

    run.tick(mark)
  }
}

spec fn is_tap_after(body: jumper.Jumper, ticks: Int) -> Bool {
  not body.is_held
    and if ticks == 0 {
      body.motion == :springing
    } else if ticks < ticks_up {
      body.motion == :rising and body.lift == push_off + rise_rate * (ticks - 1)
    } else if ticks < ticks_in_a_tap {
      body.motion == :falling and body.lift == full_lift - fall_rate * (ticks - ticks_up)
    } else {
      body.motion == :standing
    }
}

// Someone who pressed on the way down is already springing as the mark appears, and can't wait for
// the cue. A tap might come down on the rope, so they hold on until it has passed.
fn float_to_mark(edit run: Game) {
  require not run.is_over and run.jumper.motion == :springing
  claim has_painted_mark(old run, run)
  claim terminates

  (mark, beat, sprang_at) = (run.mark, run.beat, run.phase)
  run.press()
  for ticks in 0..ticks_per_beat - sprang_at {
    invariant not run.is_over and is_held_after(run.jumper, ticks)
    invariant (run.beat - beat) * ticks_per_beat + run.phase == sprang_at + ticks
    invariant run.mark == mark and run.strokes.size == beat
    invariant is_on_course(run.spot, mark, beat, ticks)

    run.tick(mark)
  }

  run.release()
  spec held = ticks_per_beat - sprang_at
  spec lands_at = ticks_to_land(run.jumper)
  prove lands_at <= ticks_in_a_tap <= held + lands_at
  while run.jumper.is_airborne() {
    invariant not run.is_over and run.beat == beat + 1 and not run.jumper.is_held
    invariant run.jumper.motion is :rising | :falling | :standing
    invariant run.phase + ticks_to_land(run.jumper) == lands_at
    invariant if run.phase < lands_at { run.mark == mark and run.strokes.size == beat }
    invariant if run.phase == lands_at {
      run.strokes[beat].is_on_mark and run.strokes[beat].spot == mark
    }

    invariant is_on_course(run.spot, mark, beat, held + run.phase)
    decreases lands_at - run.phase

    run.tick(mark)
  }
}

spec fn is_held_after(body: jumper.Jumper, ticks: Int) -> Bool {
  body.is_held
    and if ticks == 0 {
      body.motion == :springing
    } else if ticks < ticks_up {
      body.motion == :rising and body.lift == push_off + rise_rate * (ticks - 1)
    } else {
      body.motion == :floating and body.lift == full_lift - float_rate * (ticks - ticks_up)
    }
}

// This is for someone who has let go.
spec fn ticks_to_land(body: jumper.Jumper) -> Int {
  if body.motion == :rising {
    (full_lift - body.lift + rise_rate - 1) / rise_rate + full_lift / fall_rate
  } else {
    (body.lift + fall_rate - 1) / fall_rate
  }
}

// After this many ticks of flight, the rest of the way can be flown by `ticks_to_mark`.
spec fn is_on_course(place: Spot, mark: Spot, beat: Int, ticks: Int) -> Bool {
  place.distance_to(mark) <= max(0, (ticks_to_mark - ticks) * stride(beat + 1))
}
