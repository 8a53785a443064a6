// How much of the time that passes is played. If the page stalls, the ropes stop for it, so that
// nobody is caught by one that they never saw coming. Times are in milliseconds, as the browser
// stamps its frames and presses.

// The game goes at most this far from one frame to the next, whatever is pressed between them.
const longest_step_ms = 100.0

// The time for which the ropes are stopped, from a step after one frame until the next comes.
data Stall { from: F64, until: F64 = F64.infinity() }

fn Stall.after(frame_time: F64) -> Stall { Stall { from: frame_time + longest_step_ms } }
fn Stall.covers(self, time: F64) -> Bool { @from < time < @until }

pub type FrameClock {
  pub readonly played_until: F64 = 0.0,
  latest_frame: F64 = 0.0,
  // The stall that there will be, unless a frame comes first.
  coming: Stall = Stall.after(0.0),
  // The latest that's over. A browser may tell of a press only after the frame that ended its
  // stall.
  past: Stall = Stall { from: 0.0, until: 0.0 },
}

pub fn FrameClock.new() -> FrameClock { FrameClock {} }

// Whether a press that was made at this time finds the ropes stopped, or would have if it had been
// heard at once.
pub fn FrameClock.is_stalled_at(self, time: F64) -> Bool {
  @coming.covers(@played_until) or @past.covers(time)
}

// This hears of every frame, even one that isn't played. It returns the time since the last, up to
// a step.
pub fn FrameClock.note_frame(edit self, time: F64) -> F64 {
  gap = time - @latest_frame
  if gap > longest_step_ms { @past = Stall { ..Stall.after(@latest_frame), until: time } }
  @latest_frame = time
  min(gap, longest_step_ms)
}

// Returns how much of the time up to a frame or a press is to be played.
pub fn FrameClock.play_until(edit self, time: F64, is_drawn: Bool) -> F64 {
  ms = max(min(time, @coming.from) - @played_until, 0.0)
  @played_until = max(time, @played_until)
  if is_drawn { @begin_step() }
  ms
}

pub fn FrameClock.begin_step(edit self) { @coming = Stall.after(@played_until) }

// Lets time pass that's neither played nor part of the step, as when the game can't be seen.
pub fn FrameClock.skip_to(edit self, time: F64) {
  @coming.from += time - @played_until
  @played_until = time
}
