import ../land/landscape { Seed }

test "pointing at where a place is drawn aims at that place" (x: i8, y: i8) {
  eye = following(Session(1), Point(1280.0, 800.0))
  place = eye.focus + Point(F64(x), F64(y)) * 8.0
  expect (eye.place_at(eye.project(place)) - place).length() < 0.001
}

test "the mark, the jumper and the top of the ropes are all in view" (seed: Seed) {
  var play = Session(seed)
  while play.run.beat < 40 {
    play.demonstrate()
    play.advance(100.0)
    expect play.status == :jumping
    for screen in [Point(1280.0, 800.0), Point(360.0, 740.0), Point(800.0, 340.0)] {
      eye = following(play, screen)
      (feet, mark) = (Point.from_spot(play.run.spot), Point.from_spot(play.run.mark))
      for pixel in [eye.project(mark), eye.project(feet), eye.project(feet, height: 227.0)] {
        expect 15.0 < pixel.x < screen.x - 15.0 and 15.0 < pixel.y < screen.y - 15.0
      }
    }
  }
}
