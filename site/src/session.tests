import ./frame_clock { FrameClock }

fn pass(edit session: Session, ms: Int, step: Int = 10) {
  for _ in 0..ms / step { session.advance(F64(step)) }
}

fn tap(edit session: Session) {
  session.press()
  session.release()
}

fn ticks_played(session: Session) -> Int { session.run.beat * ticks_per_beat + session.run.phase }

// A session that's given its time by a clock, as the page's is, so that it can stall.
data Timed { session: Session, clock: FrameClock = FrameClock() }

fn Timed.advance(edit self, elapsed_ms: F64, is_drawn: Bool = true) {
  time = @clock.played_until + elapsed_ms
  if is_drawn { _ = @clock.note_frame(time) }
  ms = @clock.play_until(time, is_drawn)
  @session.advance(ms, is_drawn: is_drawn)
}

fn Timed.press(edit self) {
  @session.press(is_in_stall: @clock.is_stalled_at(@clock.played_until))
}

test "the ropes wait for the first press" {
  var session = Session(1)
  pass(edit session, 5000)
  expect session.run == Session(1).run
}

test "however long the first press is held, it paints one full mountain" {
  held_ms = each(0..25) * 100
  var session = Session(1)
  session.press()
  pass(edit session, held_ms)
  session.release()
  pass(edit session, 3000)
  expect session.status == :tripped and session.run.strokes.size == 1 and session.streak() == 1
}

// The first rope takes 270 ticks of 1.4 ms, and the second 1,360 ms more.
test "the second rope comes at 1,738 ms, at any frame rate" {
  step = each(1, 17, 100)
  var session = Session(1)
  tap(edit session)
  pass(edit session, 1700, step: step)
  session.advance(37.0)
  expect session.status == :jumping
  session.advance(2.0)
  expect session.status == :tripped
}

test "a stall doesn't bring a rope round unseen" {
  var timed = Timed { session: Session(1) }
  tap(edit timed.session)
  timed.advance(60_000.0)
  expect timed.session.status == :jumping and timed.session.run.beat == 0
}

test "presses during a stall share one step, even at the fastest tempo" {
  // 100 ms is 71 ticks at first, and 384 in the end.
  (jumps, ticks_in_a_step) = each((0, 71), (120, 384))
  var timed = Timed { session: Session(1) }
  for _ in 0..jumps { jump_to_mark(edit timed.session.run) }
  for _ in 0..2 {
    seen = ticks_played(timed.session)
    for _ in 0..30 {
      timed.press()
      timed.session.release()
      timed.advance(70.0, is_drawn: false)
    }

    timed.advance(70.0)
    expect ticks_played(timed.session) - seen - ticks_in_a_step is 0..=1
  }
}

test "the press that ends a pause only springs if the ring is red" {
  (paused_at, springs) = each((700, false), (1370, false), (1380, true), (1600, true))
  var session = Session(1)
  tap(edit session)
  pass(edit session, paused_at)
  session.pause()
  pass(edit session, 9000)
  tap(edit session)
  pass(edit session, 200)
  expect session.status == :jumping and session.run.jumper.is_airborne() == springs
}

// The first jump is held until 1,500 ms, which is after the second cue.
test "after a pause in the air, the ropes don't wait for someone who lands after the cue" {
  var session = Session(1)
  session.press()
  pass(edit session, 1500)
  session.pause()
  tap(edit session)
  pass(edit session, 100)
  expect session.run.jumper.motion == :standing and session.run.phase > tempo.cue
  pass(edit session, 200)
  expect session.status == :tripped
}

test "a tap clears the rope that's coming from phase 576 on" {
  phase = each(575, 576, first_phase_to_hold_on)
  var run = Session(1).run
  jump_to_mark(edit run)
  while run.phase < phase { run.tick(run.mark) }
  run.press()
  run.release()
  while run.beat == 1 { run.tick(run.mark) }
  expect run.is_over == (phase < 576)
}

test "letting go during a pause doesn't drop a floating jumper" {
  var session = Session(1)
  session.press()
  pass(edit session, 500)
  session.pause()
  session.release()
  session.press()
  expect session.run.jumper.motion == :floating
  session.release()
  expect session.run.jumper.motion == :falling
}

// The first jump lasts for 604 ms, or 1,692 ms if it's held. An aim of none is Space's.
type FlightTime = Int where 0 <= it < 600

test "a jump that's paused in the air goes as it would have, and the next is aimed afresh" (
  aim: Spot?,
  paused_at: FlightTime,
  is_held: Bool,
  strays: List<Spot?>,
  next_aim: Spot,
) {
  var session = Session(1)
  session.point_at(aim.map(it => Point.from_spot(it)))
  if is_held { session.press() } else { tap(edit session) }
  pass(edit session, paused_at)

  var undisturbed = copy session
  session.pause()
  if is_held { session.press() } else { tap(edit session) }
  for frame in 0..170 {
    if strays.get(frame) is some(stray) { session.point_at(stray.map(it => Point.from_spot(it))) }
    session.advance(10.0)
    undisturbed.advance(10.0)
    expect session.run == undisturbed.run
    if not session.run.jumper.is_airborne() { break }
  }

  session.point_at(Point.from_spot(next_aim))
  undisturbed.point_at(Point.from_spot(next_aim))
  expect session.run.strokes.size == 1 and session.aim() == undisturbed.aim()
}

test "a pause on the ground leaves the aim free, and so does a rebound from a paused jump" {
  paused_at = each(300, 1400)
  var session = Session(1)
  tap(edit session)
  pass(edit session, paused_at)
  session.pause()
  tap(edit session)
  pass(edit session, 200)
  session.press()
  session.point_at(Point(0.0, 0.0))
  pass(edit session, 200)
  expect session.run.strokes.size == 1 and session.run.jumper.is_airborne()
  expect session.aim() == Spot { x: 0, y: 0 }
}

test "an aim near the mark hits it, and a wide one lands wide and ends the streak" {
  (wide, is_hit) = each((70.0, true), (90.0, false))
  var session = Session(1)
  mark = session.run.mark
  place = Point.from_spot(mark) + Point(wide, 0.0)
  session.point_at(place)
  tap(edit session)
  pass(edit session, 700)
  expect session.foothold == (if is_hit { mark } else { place.nearest_spot() })
  expect session.streak() == (if is_hit { 1 } else { 0 })
}

// Plays landscape 7 well, as far as a frame that comes `early` ms before a cue.
fn before_cue(strokes: Int, early: F64) -> Session {
  var session = Session { ..Session(7), status: :jumping }
  for _ in 0..strokes { jump_to_mark(edit session.run) }
  step = (session.ms_until_cue() - early) / 10.0
  for _ in 0..10 { session.advance(step) }
  session
}

// The cue comes 3 ms into the gap, and the rope at 89.4 ms.
test "a tap that's made in time during a stall counts, and nothing pauses" {
  (tapped_at, finish) = each((20.0, strokes.Finish.full), (89.0, strokes.Finish.dry))
  var session = before_cue(100, 3.0)
  session.advance(tapped_at, is_drawn: false)
  tap(edit session)
  session.advance(100.0 - tapped_at)
  pass(edit session, 150)
  expect session.status == :jumping and session.run.strokes.size == 101
  expect strokes.finish(session.run.strokes[100].clearance) == finish
}

test "taps that come too late in a stall don't end a pause that hasn't been shown" {
  var session = before_cue(100, 3.0)
  for ms in [90.0, 5.0] {
    session.advance(ms, is_drawn: false)
    tap(edit session)
  }

  session.advance(5.0)
  expect session.status == :paused and session.run.phase == tempo.cue
  tap(edit session)
  pass(edit session, 200)
  expect session.streak() == 101
}

test "at any tempo, a stall pauses just if it covers both the cue and the rope" {
  // Something that isn't a spring, such as letting go, can move the game on in the middle.
  (made, parts) = (each(1, 10, 87, 88, 100, 114, 130), each(1, 2, 7))
  for early in [-2.0, 0.05, 3.0, 12.0, 25.0, 60.0] {
    for gap in [16.0, 75.0, 100.0, 5000.0] {
      var timed = Timed { session: before_cue(made, early) }
      for part in 1..=parts { timed.advance(gap / F64(parts), is_drawn: part == parts) }

      session = timed.session
      if min(gap, 100.0) < early + 0.27 * session.beat_ms() {
        expect session.status == :jumping
      } else if early < 0.0 {
        expect session.status == :tripped
      } else {
        expect (session.status, session.run.beat, session.run.phase) == (:paused, made, tempo.cue)
      }
    }
  }
}

test "in a stall, someone who lands before the cue gets the pause, and after it doesn't" {
  // A tap lasts for 436 ticks, and a tick here for 0.26 ms.
  (lands_at, status) = each((729, Status.paused), (730, Status.paused), (731, Status.tripped))
  var session = before_cue(120, 140.0)
  while session.run.phase < lands_at - 436 { session.advance(0.1) }
  tap(edit session)
  pass(edit session, 110)
  expect session.run.jumper.is_airborne()
  session.advance(100.0)
  expect session.status == status
}

type FrameTime = Int where 2 <= it <= 100
type StallTime = Int where 0 <= it <= 150
type Move = press | release | tap | pause | frame(ms: FrameTime) | stall(ms: StallTime)

// A run, and what its player has been promised: whether the ropes are to wait for their spring.
data Watched { timed: Timed, is_owed_wait: Bool = false, ms_since_frame: Int = 0 }

fn Watched.is_standing(self) -> Bool { @timed.session.run.jumper.motion == :standing }

fn Watched.should_wait(self) -> Bool {
  @is_owed_wait and @is_standing() and @timed.session.run.phase == tempo.cue
}

fn Watched.press(edit self) {
  was_standing = @is_standing()
  were_ropes_stopped = @timed.session.status == :paused or @ms_since_frame > 100
  is_pause_unseen = @timed.session.red_ring == :overdue
  @timed.press()
  if not was_standing { return }
  expect @is_standing()
    == (is_pause_unseen or (were_ropes_stopped and @timed.session.run.phase < tempo.cue))
  @is_owed_wait = @is_standing()
}

// This goes less than a tick at a time, so that it sees every cue and every rebound.
fn Watched.pass(edit self, ms: Int) {
  @ms_since_frame += ms
  for _ in 0..ms * 4 {
    (before, should_wait) = (ticks_played(@timed.session), @should_wait())
    was_airborne = @timed.session.run.jumper.is_airborne()
    @timed.advance(0.25, is_drawn: false)
    if should_wait { expect ticks_played(@timed.session) == before }
    if was_airborne and @timed.session.run.jumper.motion == :springing { @is_owed_wait = false }
  }
}

fn Watched.frame(edit self, ms: Int) {
  (before, should_turn) = (ticks_played(@timed.session), @ms_since_frame + 2 <= 100)
  @pass(ms)
  @timed.advance(0.0)
  @ms_since_frame = 0
  if should_turn and @timed.session.status == :jumping and not @should_wait() {
    expect ticks_played(@timed.session) > before
  }
}

fn Watched.make(edit self, move: Move) {
  if move is :press | :tap { @press() }
  if move is :release | :tap { @timed.session.release() }
  if move is :frame(ms) { @frame(ms) }
  if move is :stall(ms) { @pass(ms) }
  if move is :pause {
    @timed.session.pause()
    @is_owed_wait = true
  }
}

test "stopped ropes take no early spring, and then wait at the cue, as they do at no other time" (
  moves: List<Move>,
) {
  for (made, early) in [(1, 109.0), (30, 200.0), (60, 0.0), (120, 36.0)] {
    var watched = Watched { timed: Timed { session: before_cue(made, early) } }
    for move in moves + List.filled(40, Move.frame(50)) {
      if watched.timed.session.status != :tripped { watched.make(move) }
    }
  }
}
