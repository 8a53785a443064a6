fn at(x: Int, y: Int) -> Spot { Spot { x: x * hairs_per_unit, y: y * hairs_per_unit } }

fn new_game() -> Game {
  Game(
    Route { opening: [at(500, 500), at(900, 500)], circuit: [at(0, 0), at(2400, 1350)] },
    at(200, 500),
  )
}

fn run(edit game: Game, ticks: Int, aim: Spot) {
  for _ in 0..ticks { game.tick(aim) }
}

fn tap(edit game: Game) {
  game.press()
  game.release()
}

test "a cleared rope paints at the landing, and not before" {
  var game = new_game()
  tap(edit game)
  run(edit game, 435, at(500, 500))
  expect game.strokes.is_empty() and game.beat == 1
  run(edit game, 1, at(500, 500))

  // The rope passed after 270 ticks, which is 34 into the fall.
  expect game.strokes == [Stroke { spot: at(500, 500), clearance: 830, is_on_mark: true }]
  expect game.mark == at(900, 500)
}

test "a landing is on the mark only inside its ring" {
  (aim, is_on_mark) = each((at(555, 500), true), (at(556, 500), false), (at(540, 540), false))
  var game = new_game()
  tap(edit game)
  run(edit game, 436, aim)
  expect game.strokes == [Stroke { spot: aim, clearance: 830, is_on_mark }]
}

test "after a stray landing, the next mark is brought within reach" {
  var game = new_game()
  tap(edit game)
  run(edit game, 436, at(0, 500))
  expect game.mark == at(660, 500)
}

test "standing still trips as the rope arrives, and not a tick sooner" {
  var game = new_game()
  run(edit game, 269, at(0, 0))
  expect not game.is_over
  run(edit game, 1, at(0, 0))
  expect game.is_over and game.strokes.is_empty() and game.spot == at(200, 500)
}

test "a spring at the last moment barely clears the rope" {
  var game = new_game()
  run(edit game, 269, at(0, 0))
  tap(edit game)
  run(edit game, 436, at(500, 500))
  expect not game.is_over and game.strokes.map(stroke => stroke.clearance) == [60]
}

test "a hop between two ropes paints nothing" {
  var game = new_game()
  tap(edit game)
  run(edit game, 436, at(500, 500))
  tap(edit game)
  run(edit game, 436, at(700, 600))
  expect game.spot == at(700, 600) and game.strokes.size == 1
}

test "floating over two ropes paints two strokes in one place" {
  var game = new_game()
  run(edit game, 200, at(500, 500))
  game.press()
  run(edit game, 1236, at(500, 500))
  expect not game.is_over
  expect game.strokes.map(it => (it.spot, it.clearance))
    == [(at(500, 500), 336), (at(500, 500), 166)]
}

test "holding on too long trips, but keeps the rope that was cleared" {
  wait = each(0, 50)
  var game = new_game()
  run(edit game, wait, at(500, 500))
  game.press()
  run(edit game, 2000, at(500, 500))
  expect game.is_over and game.strokes.size == 1 and game.jumper.is_airborne() == (wait > 0)
}

test "a route's circuit repeats" {
  route = new_game().route
  expect [1, 2, 3, 4].map(beat => route.stop(beat))
    == [at(900, 500), at(0, 0), at(2400, 1350), at(0, 0)]
}
