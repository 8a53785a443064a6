import ./game { Route }
import ./spot { Spot, field_height, field_width }

// Each stop is as far from the last as the field allows.
fn hardest_game() -> Game {
  corners: List<Spot> = [Spot { x: field_width, y: field_height }, Spot { x: 0, y: 0 }]
  Game(Route { opening: [], circuit: corners }, Spot { x: 0, y: field_height })
}

test "every mark is reached, up to the fastest tempo" {
  var run = hardest_game()
  for _ in 0..130 { jump_to_mark(edit run) }
  expect run.strokes.count(stroke => stroke.is_on_mark) == 130
}

test "the mark is reached after any fumbled jump" (fumbles: List<(u8, u8, Spot)>) {
  var run = hardest_game()
  for (wait, hold, aim) in fumbles {
    for _ in 0..Int(wait) * 3 { run.tick(aim) }
    run.press()
    for _ in 0..Int(hold) * 5 { run.tick(aim) }
    run.release()
    while not run.is_over and run.jumper.motion != :standing { run.tick(aim) }
    if run.is_over { return }

    mark = run.mark
    jump_to_mark(edit run)
    expect not run.is_over and run.strokes.last()?.spot == mark
  }
}
