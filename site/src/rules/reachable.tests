import ./game { Route }
import ./spot { Spot, field_height, field_width }

// Each stop is as far from the last as the field allows.
fn hardest_game() -> Game {
  corners: List<Spot> = [Spot { x: field_width, y: field_height }, Spot { x: 0, y: 0 }]
  Game(Route { opening: [], circuit: corners }, Spot { x: 0, y: field_height })
}

test "every mark is reached, up to the fastest tempo" {
  var run = hardest_game()
  for _ in 0..130 { jump_to_mark(edit run) }
  expect run.strokes.count(stroke => stroke.is_on_mark) == 130
}

test "the mark is reached after any fumbled jump" (fumbles: List<(u8, u8, Spot)>) {
  var run = hardest_game()
  for (wait, hold, aim) in fumbles {
    for _ in 0..Int(wait) * 3 { run.tick(aim) }
    run.press()
    for _ in 0..Int(hold) * 5 { run.tick(aim) }
    run.release()
    while not run.is_over and run.jumper.motion != :standing { run.tick(aim) }
    if run.is_over { return }

    mark = run.mark
    jump_to_mark(edit run)
    expect not run.is_over and run.strokes.last()?.spot == mark
  }
}

// Holding the first jump for longer moves its landing through the beat.
test "the mark that appears under a rebound is reached, even where a tap would trip" {
  var taps_that_trip = 0
  for held in 0..1000 by 5 {
    var run = hardest_game()
    run.press()
    for _ in 0..held { run.tick(run.mark) }
    run.release()
    while run.jumper.motion != :falling { run.tick(run.mark) }
    run.press()
    while run.jumper.is_airborne() { run.tick(run.mark) }
    expect run.jumper.motion == :springing and run.strokes.size == 1

    var tapped = copy run
    tapped.release()
    for _ in 0..ticks_in_a_tap { tapped.tick(tapped.mark) }
    if tapped.is_over { taps_that_trip += 1 }

    mark = run.mark
    reach_mark(edit run)
    expect not run.is_over and run.strokes.size == 2 and run.strokes[1].spot == mark
  }

  expect taps_that_trip > 0
}
