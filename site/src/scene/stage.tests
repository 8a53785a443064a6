test "a jumper who is dragged far off the screen is still in view when the rope catches" {
  screen = each(Point(1280.0, 800.0), Point(360.0, 740.0))
  var play = Session(2)
  var scenery = Stage(play, screen)
  play.point_at(Point(each(-9000.0, 9000.0), each(-9000.0, 9000.0)))
  play.press()
  while ending.fall(play) < 1.0 {
    play.advance(16.0)
    scenery.advance(play, screen, 16.0)
    feet = scenery.eye.project(Point.from_spot(play.run.spot))
    expect 25.0 < feet.x < screen.x - 25.0 and 150.0 < feet.y < screen.y - 70.0
  }
}
