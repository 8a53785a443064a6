// The outline of the fallen jumper, cut as a painter's seal.
import browser
import ../chance { Dice }
import ../ink/sealing { seal_size }
import ../point { Point }
import ./drawing { Pen, fill_oval, stroke_path, vermilion }
import ./poses { sprawl, sprawl_angle }

const density = 2.0

pub fn seal() -> Pen {
  pen = drawing.offscreen(seal_size * density, seal_size * density)
  pen.scale(density, density)
  pen.translate(seal_size / 2.0, seal_size / 2.0)
  pen.stroke_style = vermilion
  pen.line_width = 8
  pen.round_rect(-74, -74, 148, 148, 12)
  pen.stroke()

  // Rubbing a thin body out of a fat one leaves its outline.
  draw_body(pen, 11.0)
  pen.global_composite_operation = :destination_out
  draw_body(pen, 0.0)

  var dice = Dice(1, 0)
  for _ in 0..420 {
    fill_oval(
      pen,
      Point(dice.wobble(80.0), dice.wobble(80.0)),
      dice.between(0.3, 1.8),
      0.9,
      vermilion,
    )
  }

  pen
}

fn draw_body(pen: Pen, padding: F64) {
  pen.save()
  pen.rotate(sprawl_angle)
  pen.translate(-poses.pivot.x, -poses.pivot.y)
  for (root, pair) in [(sprawl.shoulders(), sprawl.arms), (sprawl.hip, sprawl.legs)] {
    stroke_path(
      pen,
      [pair.0.tip, pair.0.joint, root, pair.1.joint, pair.1.tip],
      9.0 + padding,
      vermilion,
    )
  }

  stroke_path(pen, [sprawl.shoulders(), sprawl.hip], 22.0 + padding, vermilion)
  for (offset, radius) in [
    (Point(0.0, -1.5), 12.0), (Point(-11.5, -10.5), 5.0), (Point(11.5, -10.5), 5.0),
  ] {
    fill_oval(
      pen,
      sprawl.head() + offset,
      radius + padding / 2.0,
      radius + padding / 2.0,
      vermilion,
    )
  }

  pen.restore()
}
