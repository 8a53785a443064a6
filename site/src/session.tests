fn pass(edit session: Session, ms: Int, step: Int = 10) {
  for _ in 0..ms / step { session.advance(F64(step)) }
}

fn tap(edit session: Session) {
  session.press()
  session.release()
}

fn ticks_played(session: Session) -> Int { session.run.beat * ticks_per_beat + session.run.phase }

test "the ropes wait for the first press" {
  var session = Session(1)
  pass(edit session, 5000)
  expect session.run == Session(1).run
}

test "however long the first press is held, it paints one full mountain" {
  held_ms = each(0..25) * 100
  var session = Session(1)
  session.press()
  pass(edit session, held_ms)
  session.release()
  pass(edit session, 3000)
  expect session.status == :tripped and session.run.strokes.size == 1 and session.streak() == 1
}

// The first rope takes 270 ticks of 1.4 ms, and the second 1,360 ms more.
test "the second rope comes at 1,738 ms, at any frame rate" {
  step = each(1, 17, 100)
  var session = Session(1)
  tap(edit session)
  pass(edit session, 1700, step: step)
  session.advance(37.0)
  expect session.status == :jumping
  session.advance(2.0)
  expect session.status == :tripped
}

test "a stall doesn't bring a rope round unseen" {
  var session = Session(1)
  tap(edit session)
  session.advance(60_000.0)
  expect session.status == :jumping and session.run.beat == 0
}

test "presses during a stall share one step, even at the fastest tempo" {
  // 100 ms is 71 ticks at first, and 384 in the end.
  (jumps, ticks_in_a_step) = each((0, 71), (120, 384))
  var session = Session(1)
  for _ in 0..jumps { jump_to_mark(edit session.run) }
  for _ in 0..2 {
    seen = ticks_played(session)
    for _ in 0..30 {
      tap(edit session)
      session.advance(70.0, is_drawn: false)
    }

    session.advance(70.0)
    expect ticks_played(session) - seen - ticks_in_a_step is 0..=1
  }
}

test "the press that ends a pause only springs if the rope is near" {
  (paused_at, springs) = each((700, false), (1600, true))
  var session = Session(1)
  tap(edit session)
  pass(edit session, paused_at)
  session.pause()
  pass(edit session, 9000)
  tap(edit session)
  pass(edit session, 200)
  expect session.status == :jumping and session.run.jumper.is_airborne() == springs
}

test "letting go during a pause doesn't drop a floating jumper" {
  var session = Session(1)
  session.press()
  pass(edit session, 500)
  session.pause()
  session.release()
  session.press()
  expect session.run.jumper.motion == :floating
  session.release()
  expect session.run.jumper.motion == :falling
}

test "an aim near the mark hits it, and a wide one lands wide and ends the streak" {
  (wide, is_hit) = each((70.0, true), (90.0, false))
  var session = Session(1)
  mark = session.run.mark
  place = Point.from_spot(mark) + Point(wide, 0.0)
  session.point_at(place)
  tap(edit session)
  pass(edit session, 700)
  expect session.foothold == (if is_hit { mark } else { place.nearest_spot() })
  expect session.streak() == (if is_hit { 1 } else { 0 })
}
