import ../land/landscape { Seed }
import ../rules/spot { Spot }

test "a jumper who is dragged far off the screen is still in view when the rope catches" {
  screen = each(Point(1280.0, 800.0), Point(360.0, 740.0))
  var play = Session(2)
  var scenery = Stage(play, screen)
  play.point_at(Point(each(-9000.0, 9000.0), each(-9000.0, 9000.0)))
  play.press()
  while ending.fall(play) < 1.0 {
    play.advance(16.0)
    scenery.advance(play, screen, 16.0)
    feet = scenery.eye.project(Point.from_spot(play.run.spot))
    expect 25.0 < feet.x < screen.x - 25.0 and 150.0 < feet.y < screen.y - 70.0
  }
}

test "wherever the jumper has strayed, the mark is on the screen by the cue" (
  seed: Seed,
  aims: List<Spot>,
) {
  for screen in [Point(1280.0, 800.0), Point(360.0, 740.0), Point(800.0, 340.0)] {
    var play = Session(seed)
    var scenery = Stage(play, screen)
    for beat in 0..40 {
      play.point_at(aims.get(beat % (aims.size + 1)).map(aim => Point.from_spot(aim)))
      play.press()
      play.release()
      while play.run.beat == beat or play.run.phase < cue {
        play.advance(40.0)
        scenery.advance(play, screen, 40.0)
      }

      mark = scenery.eye.project(Point.from_spot(play.run.mark))
      expect 15.0 < mark.x < screen.x - 15.0 and 15.0 < mark.y < screen.y - 15.0
    }
  }
}

test "the mark that appears after a long float can be tapped on an upright phone" {
  screen = Point(360.0, 740.0)
  var play = Session(2)
  var scenery = Stage(play, screen)
  play.press()
  while play.run.strokes.is_empty() {
    if play.run.beat == 1 and play.run.phase > 700 { play.release() }
    play.advance(16.0)
    scenery.advance(play, screen, 16.0)
  }

  expect play.run.jumper.motion == :standing and play.run.phase > cue
  expect 0.0 < scenery.eye.project(Point.from_spot(play.run.mark)).x < screen.x
}
