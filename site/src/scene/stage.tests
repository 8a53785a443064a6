import ../land/landscape { Seed }
import ../rules/spot { Spot }
import ../rules/tempo { cue }

const screens = [Point(1280.0, 800.0), Point(360.0, 740.0), Point(800.0, 340.0)]

test "a jumper who is dragged far off the screen is still in view when the rope catches" {
  screen = each(Point(1280.0, 800.0), Point(360.0, 740.0))
  var play = Session(2)
  var scenery = Stage(play, screen)
  play.point_at(Point(each(-9000.0, 9000.0), each(-9000.0, 9000.0)))
  play.press()
  while ending.fall(play) < 1.0 {
    play.advance(16.0)
    scenery.advance(play, screen, 16.0)
    feet = scenery.eye.project(Point.from_spot(play.run.spot))
    expect 25.0 < feet.x < screen.x - 25.0 and 150.0 < feet.y < screen.y - 70.0
  }
}

test "wherever the jumper has strayed, the mark is on the screen by the cue" (
  seed: Seed,
  aims: List<Spot>,
) {
  for screen in screens {
    var play = Session(seed)
    var scenery = Stage(play, screen)
    for beat in 0..40 {
      play.point_at(aims.get(beat % (aims.size + 1)).map(aim => Point.from_spot(aim)))
      play.press()
      play.release()
      while play.run.beat == beat or play.run.phase < cue {
        play.advance(40.0)
        scenery.advance(play, screen, 40.0)
      }

      mark = scenery.eye.project(Point.from_spot(play.run.mark))
      expect 15.0 < mark.x < screen.x - 15.0 and 15.0 < mark.y < screen.y - 15.0
    }
  }
}

test "the mark that appears after a long float can be tapped on an upright phone" {
  screen = Point(360.0, 740.0)
  var play = Session(2)
  var scenery = Stage(play, screen)
  play.press()
  while play.run.strokes.is_empty() {
    if play.run.beat == 1 and play.run.phase > 700 { play.release() }
    play.advance(16.0)
    scenery.advance(play, screen, 16.0)
  }

  expect play.run.jumper.motion == :standing and play.run.phase > cue
  expect 0.0 < scenery.eye.project(Point.from_spot(play.run.mark)).x < screen.x
}

// A player does this, and then waits for some frames.
data Move { is_pressed: Bool, aim: Spot?, frames: u8 }

// Makes the moves, and looks at each frame. So that runs last, it also springs at the last moment.
fn fumble(
  edit play: Session,
  edit scenery: Stage,
  screen: Point,
  moves: [Move],
  look: fn(Session, Stage),
) {
  play.press()
  for move in moves {
    play.point_at(move.aim.map(aim => Point.from_spot(aim)))
    if move.is_pressed { play.press() } else { play.release() }
    for _ in 0..move.frames % 100 {
      if play.run.jumper.motion == :standing and play.run.phase > 950 { play.press() }
      play.advance(20.0)
      scenery.advance(play, screen, 20.0)
      if play.run.is_over { return }
      look(play, scenery)
    }
  }
}

test "however someone has played, the mark is on the screen whenever it's time to spring" (
  seed: Seed,
  moves: List<Move>,
) {
  for screen in screens {
    var play = Session(seed)
    var scenery = Stage(play, screen)
    fumble(edit play, edit scenery, screen, moves, (now, seen) => {
      if now.run.spot != now.foothold or now.run.phase < cue { return }
      mark = seen.eye.project(Point.from_spot(now.run.mark))
      expect 15.0 < mark.x < screen.x - 15.0 and 15.0 < mark.y < screen.y - 15.0
    })
  }
}

// Waits for the trip, and returns the furthest that the jumper then moves in 10 ms of the rise.
fn biggest_leap_in_rise(edit play: Session, edit scenery: Stage, screen: Point) -> F64 {
  overhead = camera.overhead(whole_paper, Area { from: Point {}, to: screen })
  var leap = 0.0
  while ending.rise(play) < 1.0 {
    feet = Point.from_spot(play.run.spot)
    before = scenery.eye.project(feet)
    play.advance(10.0)
    scenery.advance(play, screen, 10.0)
    scenery.rise_toward(overhead, play)
    if ending.rise(play) > 0.0 {
      leap = max(leap, (scenery.eye.project(feet) - before).length())
    }
  }

  leap
}

test "the view rises smoothly from a jumper who was caught far into a float" {
  screen = Point(360.0, 740.0)
  var play = Session(2)
  var scenery = Stage(play, screen)
  moves = [
    Move { is_pressed: false, aim: none, frames: 72 },
    Move { is_pressed: true, aim: Spot { x: 2_000_000, y: 900_000 }, frames: 99 },
  ]

  fumble(edit play, edit scenery, screen, moves, (_, _) => {})
  expect play.run.is_over and play.run.jumper.is_airborne()
  leap = biggest_leap_in_rise(edit play, edit scenery, screen)
  expect leap < 20.0
}

test "however a run ends, the view rises without a leap" (seed: Seed, moves: List<Move>) {
  for screen in screens {
    var play = Session(seed)
    var scenery = Stage(play, screen)
    fumble(edit play, edit scenery, screen, moves, (_, _) => {})
    leap = biggest_leap_in_rise(edit play, edit scenery, screen)
    expect leap < 20.0
  }
}
