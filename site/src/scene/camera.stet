// A view of the paper in perspective.
import ../area { Area }
import ../point { Point, mix, spread }
import ../session { Session }

const eye_distance = 1700.0
const playing_tilt = 0.84

// The paper's `focus` is seen at the screen's `anchor`, where a unit is `zoom` pixels wide. With a
// `tilt` of 0, the camera looks straight down.
pub data Camera { focus: Point, anchor: Point, zoom: F64, tilt: F64 }

// How many pixels wide a unit is, at this place on the paper.
pub fn Camera.scale_at(self, place: Point) -> F64 {
  depth = eye_distance - (place.y - @focus.y) * @tilt.sin()
  @zoom * eye_distance / max(depth, eye_distance / 10.0)
}

// Where something is on the screen. Heights aren't foreshortened, so that a jump is easy to judge.
pub fn Camera.project(self, place: Point, height: F64 = 0.0) -> Point {
  offset = place - @focus
  @anchor + Point(offset.x, offset.y * @tilt.cos() - height) * @scale_at(place)
}

// The place on the paper that's at this pixel. Above the horizon, that's somewhere very far off.
pub fn Camera.place_at(self, pixel: Point) -> Point {
  down = (pixel.y - @anchor.y) / @zoom
  y = @focus.y + down * eye_distance / max(eye_distance * @tilt.cos() + down * @tilt.sin(), 1.0)
  Point(@focus.x + (pixel.x - @anchor.x) / @scale_at(Point(0.0, y)), y)
}

pub fn Camera.toward(self, goal: Camera, share: F64) -> Camera {
  Camera {
    focus: @focus.toward(goal.focus, share),
    anchor: @anchor.toward(goal.anchor, share),
    zoom: 1.0 / mix(1.0 / @zoom, 1.0 / goal.zoom, share),
    tilt: mix(@tilt, goal.tilt, share),
  }
}

// The first view on the way to `goal` that has this place well inside the screen.
pub fn Camera.first_to_show(self, goal: Camera, place: Point, screen: Point) -> Camera {
  inside = Area.around(screen / 2.0, screen * 0.84)
  for share in spread(21) {
    eye = @toward(goal, share)
    if inside.including(eye.project(place)) == inside { return eye }
  }

  goal
}

// Slides just far enough that someone standing here is well inside the screen.
pub fn Camera.keep_in_view(edit self, feet: Point, screen: Point) {
  pixel = @project(feet)
  allowed = Point(
    pixel.x.clamp(screen.x * 0.08, screen.x * 0.92),
    pixel.y.clamp(screen.y * 0.25, screen.y * 0.88),
  )

  if allowed != pixel { @focus += feet - @place_at(allowed) }
}

// A view from straight above, in which the paper's `frame` fills the screen's `opening`.
pub fn overhead(frame: Area, opening: Area) -> Camera {
  Camera {
    focus: frame.middle(),
    anchor: opening.middle(),
    zoom: opening.size().x / frame.size().x,
    tilt: 0.0,
  }
}

// A view of the jumper and the mark, which closes in as the strokes get finer. It only moves on
// after a landing, so that the mark holds still while someone is flying to it.
pub fn following(play: Session, screen: Point) -> Camera {
  (from, to) = (Point.from_spot(play.foothold), Point.from_spot(play.run.mark))
  gap = to - from
  to_fit = min(screen.x / max(gap.x.abs() + 330.0, 600.0), screen.y / (gap.y.abs() * 0.8 + 480.0))
  to_suit = (screen.x * screen.y).sqrt() / (640.0 + play.beat_ms() * 0.3)
  Camera {
    focus: from.toward(to, 0.5),
    anchor: Point(screen.x * 0.5, screen.y * 0.6),
    zoom: min(to_fit, to_suit),
    tilt: playing_tilt,
  }
}
