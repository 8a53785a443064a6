// The signs that help a player. They're drawn over the paper, and never on it.
import browser
import math { tau }
import ../point { Point, ease, mix, spread, units }
import ../rules/game { mark_radius }
import ../rules/ropes
import ../rules/tempo { cue }
import ../session { Session }
import ./camera { Camera }
import ./drawing { Pen, fill_shape, ink_at, paper_at, stroke_path, vermilion }

fn ring(eye: Camera, middle: Point, radius: F64) -> List<Point> {
  spread(41).map(share => eye.project(middle + Point.at_angle(share * tau) * radius))
}

// The mark's pale middle lets it show on dark ink too.
pub fn draw_underfoot(pen: Pen, eye: Camera, play: Session) {
  fill_shape(
    pen,
    ring(eye, Point.from_spot(play.run.mark), units(mark_radius)),
    "rgb(255 253 247 / 0.6)",
  )
  pen.set_line_dash([0, 11])
  flight = [play.aim(), play.run.spot].map(spot => eye.project(Point.from_spot(spot)))
  stroke_path(pen, flight, 3.0, drawing.pale_vermilion)
  pen.set_line_dash(List<Int>())
  if not play.run.jumper.is_airborne() { draw_cue(pen, eye, play) }
}

// This goes over the turners, who would often be standing in front of it.
pub fn draw_mark(pen: Pen, eye: Camera, play: Session) {
  color = if play.aim() == play.run.mark { vermilion } else { "#4d4a46" }
  pen.set_line_dash([7, 8])
  stroke_path(pen, ring(eye, Point.from_spot(play.run.mark), units(mark_radius)), 2.0, color)
  pen.set_line_dash(List<Int>())
  fill_shape(pen, ring(eye, Point.from_spot(play.aim()), 7.0), vermilion)
}

// A ring closes on the jumper's feet, and turns red when it's time to spring.
fn draw_cue(pen: Pen, eye: Camera, play: Session) {
  nearness = min(F64(play.run.phase) / F64(cue), 1.0)
  closing = ring(eye, Point.from_spot(play.run.spot), mix(230.0, 30.0, nearness))
  strength = 0.7 * ease(nearness, 0.25, 0.8)
  stroke_path(pen, closing, 6.0, paper_at(strength))
  if nearness < 1.0 {
    stroke_path(pen, closing, 2.0, ink_at(strength))
  } else {
    stroke_path(pen, closing, 4.0, vermilion)
  }
}

// Red rays point to where the rope has caught.
pub fn draw_snag(pen: Pen, eye: Camera, play: Session) {
  ankle = eye.project(Point.from_spot(play.run.spot), height: units(ropes.skim_height))
  length = mix(30.0, 58.0, ease(play.ms_since_trip, 0.0, 150.0)) * eye.zoom
  for share in spread(9) {
    ray = Point.at_angle(mix(-0.12, 0.62, share) * tau) * length
    stroke_path(pen, [ankle + ray * 0.65, ankle + ray], 3.5, vermilion)
  }
}
