fn clock_with_frame_at(time: F64) -> FrameClock {
  var clock = FrameClock()
  _ = clock.note_frame(time)
  _ = clock.play_until(time, true)
  clock
}

test "a press is in a stall from a step after one frame until the next, whenever it's heard" {
  (time, is_in_stall) = each((1050.0, false), (1100.0, false), (1101.0, true), (1299.0, true))
  is_heard_late = each(false, true)
  var clock = clock_with_frame_at(1000.0)
  if is_heard_late {
    expect clock.note_frame(1300.0) == 100.0 and clock.play_until(1300.0, true) == 100.0
  }

  ms = clock.play_until(time, false)
  expect ms == (if is_heard_late { 0.0 } else { min(time - 1000.0, 100.0) })
  expect clock.is_stalled_at(time) == is_in_stall
}

test "a press that comes with the frame that ends a stall isn't in it" {
  expect not clock_with_frame_at(1000.0).is_stalled_at(1000.0)
}

test "time that's skipped neither uses up the step nor renews it" {
  var clock = clock_with_frame_at(1000.0)
  expect clock.play_until(1030.0, false) == 30.0
  clock.skip_to(5000.0)
  expect not clock.is_stalled_at(5000.0) and clock.play_until(6000.0, false) == 70.0
}
