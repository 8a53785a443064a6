import ../rules/tempo
import ../session { Session }

test "the rope that ends a run is drawn across the jumper's feet" (moves: List<(u8, u8, u8)>) {
  var play = Session(1), pair = Turners { middle: Point.from_spot(play.run.spot) }
  play.press()
  for i, (x, y, frames) in moves + [(255, 255, 99)] {
    play.point_at(Point(F64(x) * 9.0, F64(y) * 5.0))
    if i % 2 == 0 { play.release() } else { play.press() }
    for _ in 0..frames % 100 {
      if play.run.is_over { break }
      play.advance(40.0)
      pair.keep_up(play.run, 40.0)
    }
  }

  expect play.run.is_over
  middle = pair.rope_curve(play.run, ropes.coming_down(play.run.beat - 1))[20]
  expect (middle.place - Point.from_spot(play.run.spot)).length() < 0.001
  expect -0.001 < middle.height - units(play.run.jumper.height()) < 7.001
}

test "each rope is drawn through the middle that the rules give it" (wait: u16, lag: (i8, i8)) {
  var run = Session(1).run
  for _ in 0..wait % 3000 {
    if run.phase == tempo.cue { run.press() } else { run.release() }
    run.tick(run.mark)
  }

  feet = Point.from_spot(run.spot)
  pair = Turners { middle: feet + Point(F64(lag.0), F64(lag.1)) }
  for rope in Rope.all {
    (middle, belly) = (pair.rope_curve(run, rope)[20], run.belly(rope))
    expect (middle.place - feet - Point(0.0, units(belly.swing))).length() < 0.001
    expect middle.height.is_near(units(belly.height), 0.001)
  }
}
