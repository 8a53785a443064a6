// The run that's being played, and its clock.
import ./album/painting { Painting }
import ./frame_clock { FrameClock }
import ./keeping
import ./land/landscape { Seed, last_seed }
import ./point { Point }
import ./scene/ending
import ./session { Session }
import ./speaker
import ./tune { Heard }

// Until someone steps in, the game plays itself.
pub var is_demo = true
pub var current = Session.under_way(random_seed())
var clock = FrameClock()

pub live is_hung = ending.rise(@current) == 1.0
pub live painted = Painting(@current.land, @current.run.strokes)

pub fn random_seed() -> Seed { 1 + Random.below(last_seed) }

pub fn begin(seed: Seed) {
  @is_demo = false
  lay_out(seed)
}

pub fn lay_out(seed: Seed) {
  @current = Session(seed)
  @clock.begin_step()
}

pub fn played_until() -> F64 { @clock.played_until }
pub fn note_frame(time: F64) -> F64 { @clock.note_frame(time) }
pub fn skip_to(time: F64) { @clock.skip_to(time) }

// Presses call this too, so that they count from when they happened and not from the next frame.
pub fn play_until(time: F64, is_drawn: Bool = true, stops_at_cue: Bool = false) {
  (heard, was_over) = (Heard(@current.run), @current.run.is_over)
  ms = @clock.play_until(time, is_drawn)
  @current.advance(ms, is_drawn: is_drawn, stops_at_cue: stops_at_cue)
  if @is_demo { return }
  if @current.run.is_over and not was_over { keeping.keep_run(@painted) }
  for sound in tune.sounds_since(heard, @current.run) { speaker.play(sound) }
}

pub fn demonstrate() { @current.demonstrate() }
pub fn point_at(place: Point?) { @current.point_at(place) }

pub fn press(time: F64) {
  play_until(time, is_drawn: false)
  @current.press(is_in_stall: @clock.is_stalled_at(time))
}

pub fn release(time: F64) {
  play_until(time, is_drawn: false)
  @current.release()
}

pub fn pause() {
  if not @is_demo { @current.pause() }
}

// The cue may have come since the latest frame. The ropes go on that far, and no further.
pub fn pause_at(time: F64) {
  if @current.is_short_of_cue() { play_until(time, is_drawn: false, stops_at_cue: true) }
  pause()
}
