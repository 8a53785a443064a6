// Draws the three people.
import browser
import ../point { Point }
import ../rules/game { Game }
import ../rules/ropes { Rope }
import ./camera { Camera }
import ./drawing { Pen, fill_oval, fill_shape, ink, ink_at, stroke_path, vermilion }
import ./poses { Pose }
import ./turners { Turners, half_span }

const skin = "#ecc9a4"
const straw = "#c9a35c"

// The pen is already at the jumper's soles. `breeze` is which way the scarf blows.
pub fn draw_jumper(pen: Pen, pose: Pose, breeze: Point) {
  for leg in [pose.legs.0, pose.legs.1] {
    stroke_path(pen, [pose.hip, leg.joint, leg.tip + Point(0.0, -2.0)], 9.0, "#2b2f3d")
    fill_oval(pen, leg.tip + Point(leg.tip.x.sign() * 2.0, 0.0), 6.5, 3.6, vermilion)
  }

  for flutter in [-0.25, 0.2] {
    tail = [pose.neck, pose.neck + breeze * 0.55, pose.neck + breeze.turned(flutter)]
    stroke_path(pen, tail, 4.0, "#e3a93c")
  }

  for arm in [pose.arms.0, pose.arms.1] {
    fill_oval(pen, arm.tip, 4.0, 4.0, skin)
    stroke_path(pen, [pose.shoulders(), arm.joint, arm.joint.toward(arm.tip, 0.68)], 8.5, vermilion)
  }

  side = (pose.hip - pose.neck).across()
  hem = pose.neck.toward(pose.hip, 1.22)
  fill_shape(
    pen,
    [pose.neck + side * 8.0, hem + side * 15.0, hem - side * 15.0, pose.neck - side * 8.0],
    vermilion,
  )
  stroke_path(pen, [pose.neck + side * 7.0, pose.neck - side * 7.0], 5.0, "#e3a93c")
  draw_head(pen, pose.head(), breeze)
}

fn draw_head(pen: Pen, head: Point, breeze: Point) {
  fill_oval(pen, head + Point(0.0, -1.5), 12.5, 12.0, ink)
  fill_oval(pen, head + Point(0.0, 2.6), 10.0, 8.6, skin)
  for side in [-1.0, 1.0] {
    fill_oval(pen, head + Point(side * 11.5, -10.5) + breeze * 0.04, 5.5, 5.5, ink)
    fill_oval(pen, head + Point(side * 4.0, 2.5), 1.2, 1.5, ink)
  }
}

// The turners are drawn facing right, and the one on the right is then mirrored.
const tall_robe = "M -8 -132 C -24 -120 -20 -70 -29 -16 Q 0 -8 24 -16 C 15 -60 21 -115 8 -132 Z"
const round_robe = "M -9 -126 C -33 -112 -36 -60 -31 -16 Q 0 -7 30 -16 C 40 -60 28 -110 9 -126 Z"
const hat = "M -33 -143 Q -12 -153 1 -170 Q 14 -155 37 -148 Q 2 -139 -33 -143 Z"
const beard = "M 2 -133 L 14 -135 Q 17 -120 12 -108 Q 5 -120 2 -133 Z"

pub fn draw_turner(pen: Pen, eye: Camera, pair: Turners, run: Game, side: F64) {
  place = pair.middle + Point(side * (half_span + 48.0), 0.0)
  (feet, scale) = (eye.project(place), eye.scale_at(place))
  (robe, sleeve) = if side < 0.0 { ("#4d6480", "#3d516b") } else { ("#6f8471", "#586d5c") }

  // They lean after the jumper when they've fallen behind, and bow a little with each turn.
  lean = (Point.from_spot(run.spot).x - pair.middle.x) / 700.0
    - side * F64(run.belly(:first).swing.abs()) / 2.5e6

  fill_oval(pen, feet, 38.0 * scale, 9.0 * scale, ink_at(0.1))
  pen.save()
  pen.transform(-side * scale, 0, -lean * scale, scale, feet.x, feet.y)
  draw_shuffling_feet(pen, pair.walked / 9.0 + side)
  pen.fill_style = robe
  pen.fill(Path2D(if side < 0.0 { tall_robe } else { round_robe }))
  if side < 0.0 { draw_grandfather(pen) } else { draw_grandmother(pen) }
  pen.restore()

  shoulder = eye.project(place + Point(lean * 115.0, 0.0), height: 115.0)
  for rope in Rope.all {
    grip = pair.hand(run, rope, side)
    hand = eye.project(grip.place, height: grip.height)
    elbow = shoulder.toward(hand, 0.45) + Point(0.0, 13.0 * scale)
    fill_oval(pen, hand, 5.5 * scale, 5.5 * scale, skin)
    stroke_path(pen, [shoulder, elbow, elbow.toward(hand, 0.7)], 13.0 * scale, sleeve)
  }
}

fn draw_shuffling_feet(pen: Pen, gait: F64) {
  for foot in [-1.0, 1.0] {
    shoe = Point(foot * (7.0 + 7.0 * gait.sin()), -3.0 - 2.5 * max(foot * gait.cos(), 0.0))
    stroke_path(pen, [Point(foot * 6.0, -22.0), shoe], 7.0, ink)
    fill_oval(pen, shoe + Point(4.0, 0.0), 9.0, 4.0, ink)
  }
}

fn draw_grandfather(pen: Pen) {
  stroke_path(pen, [Point(-20.0, -76.0), Point(16.0, -74.0)], 6.0, ink)
  fill_oval(pen, Point(2.0, -139.0), 12.0, 12.5, skin)
  fill_oval(pen, Point(8.5, -139.0), 1.4, 1.2, ink)
  pen.fill_style = "#e9e6df"
  pen.fill(Path2D(beard))
  pen.fill_style = straw
  pen.fill(Path2D(hat))
}

fn draw_grandmother(pen: Pen) {
  stroke_path(pen, [Point(-29.0, -72.0), Point(29.0, -74.0)], 7.0, straw)
  stroke_path(pen, [Point(-23.0, -150.0), Point(1.0, -164.0)], 1.8, ink)
  fill_oval(pen, Point(-9.0, -152.0), 8.0, 8.0, "#8d8c8c")
  fill_oval(pen, Point(0.0, -138.0), 14.0, 13.5, "#8d8c8c")
  fill_oval(pen, Point(5.0, -134.0), 10.5, 10.5, skin)
  fill_oval(pen, Point(10.0, -135.5), 1.4, 1.2, ink)
}
