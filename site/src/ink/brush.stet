// A brush, as the shapes that it leaves on the paper.
import math { pi, tau }
import ../chance { Dice }
import ../point { Point, ease, mix, spread }

// Shapes that are all filled with one tone of ink, from 0 for water to 1 for black. If there's
// `mist`, the ink fades away on its way down through that band of the paper.
pub data Dab { shapes: List<List<Point>>, tone: F64, mist: Mist? }
pub data Mist { top: F64, bottom: F64 }

pub fn Dab.moved_by(self, shift: Point) -> Dab {
  Dab {
    shapes: @shapes.map(shape => shape.map(corner => corner + shift)),
    tone: @tone,
    mist: @mist.map(band => Mist { top: band.top + shift.y, bottom: band.bottom + shift.y }),
  }
}

// `load` is how much ink the brush holds, from 0 for nearly dry to 1 for full.
pub data Brush { dice: Dice, load: F64, mist: Mist? = none, dabs: List<Dab> = [] }

// Drags the brush along a path. A full one leaves a solid line, and a dry one leaves only the
// broken tracks of its bristles.
pub fn Brush.sweep(edit self, path: [Point], width: F64, tone: F64) {
  pressure = @dice.noise()
  swells = 1.5 + length_of(path) / (width * 7.0)
  widths = spread(path.size).map(share => {
    width * taper(share) * (1.0 + pressure.rough(share * swells))
  })

  if @load > 0.3 {
    @fill([ribbon(path, widths)], tone * 0.8 * ease(@load, 0.3, 1.0))
  }

  @fill(@bristle_tracks(path, widths, width), tone * mix(0.85, 0.5, @load))
}

// The brush lands quickly, and lifts off slowly.
fn taper(share: F64) -> F64 {
  0.06 + 0.94 * max((pi * share.pow(0.7)).sin(), 0.0).pow(0.65)
}

fn Brush.bristle_tracks(edit self, path: [Point], widths: [F64], width: F64) -> List<List<Point>> {
  count = (width / 1.7).to_int_clamped(2, 14)
  splay = mix(1.7, 1.0, @load)
  skips = 1.5 + length_of(path) / (10.0 + width * 2.5)
  var tracks = List<List<Point>>()
  for position in spread(count) {
    contact = @dice.noise()
    offset = (position - 0.5 + @dice.wobble(0.04)) * splay
    track = List.filled_by(path.size, i => path[i] + normal(path, i) * (widths[i] * offset))
    thickness = List.filled_by(path.size, i => {
      touch = contact.rough(skips * F64(i) / F64(path.size)) + mix(0.05, 0.75, @load)
      ease(touch, 0.0, 0.3) * widths[i] * 1.3 / F64(count)
    })

    tracks.push(ribbon(track, thickness))
  }

  tracks
}

// Floods a shape with watery ink, of which a dry brush has little to give.
pub fn Brush.wash(edit self, take shape: List<Point>, tone: F64) {
  @fill([shape], tone * mix(0.35, 1.0, @load))
}

pub fn Brush.fill(edit self, take shapes: List<List<Point>>, tone: F64) {
  @dabs.push(Dab { shapes, tone, mist: @mist })
}

// An uneven oval, such as the tip of the brush leaves.
pub fn Brush.blot(edit self, middle: Point, across: F64, down: F64) -> List<Point> {
  List.filled_by(12, i => {
    edge = Point.at_angle(tau * F64(i) / 12.0) * @dice.between(0.82, 1.12)
    middle + Point(edge.x * across, edge.y * down)
  })
}

// A single thin line that comes to a point, such as a pine needle.
pub fn sliver(from: Point, to: Point, width: F64) -> List<Point> {
  side = (to - from).across() * (width / 2.0)
  [from + side, to, from - side]
}

// A curve that is pulled toward `bend` on its way.
pub fn curve(from: Point, bend: Point, to: Point) -> List<Point> {
  count = ((to - from).length() / 4.0).to_int_clamped(8, 60)
  spread(count).map(share => from.toward(bend, share).toward(bend.toward(to, share), share))
}

pub fn line(from: Point, to: Point) -> List<Point> { curve(from, from.toward(to, 0.5), to) }

// The outline of a path that has a width at each of its points.
pub fn ribbon(path: [Point], widths: [F64]) -> List<Point> {
  sides = List.filled_by(path.size, i => normal(path, i) * (widths[i] / 2.0))
  List.filled_by(path.size, i => path[i] + sides[i])
    + List.filled_by(path.size, i => path[i] - sides[i]).reversed()
}

// This looks a few points each way, so that a wide line doesn't fold over at every small kink.
fn normal(path: [Point], i: Int) -> Point {
  (path[min(i + 3, path.size - 1)] - path[max(i - 3, 0)]).across()
}

fn length_of(path: [Point]) -> F64 {
  var length = 0.0
  for i in 1..path.size { length += (path[i] - path[i - 1]).length() }
  length
}
