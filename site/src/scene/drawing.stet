// Small helpers for drawing on a canvas.
import browser
import math { tau }
import ../point { Point }

pub type Pen = CanvasRenderingContext2D

const paper_rgb = "248 245 237"
const ink_rgb = "20 22 27"
const vermilion_rgb = "199 56 42"

pub const paper = "rgb({paper_rgb})"
pub const ink = "rgb({ink_rgb})"
pub const vermilion = "rgb({vermilion_rgb})"
pub const pale_vermilion = "rgb({vermilion_rgb} / 0.45)"

pub fn paper_at(opacity: F64) -> Text { "rgb({paper_rgb} / {opacity.to_fixed(3)})" }
pub fn ink_at(tone: F64) -> Text { "rgb({ink_rgb} / {tone.to_fixed(3)})" }

pub fn pen_for(canvas: HTMLCanvasElement) -> Pen {
  canvas.get_context("2d") else panic("this browser can't draw on a canvas")
}

// A pen for a new canvas that isn't on the page.
pub fn offscreen(width: F64, height: F64) -> Pen {
  canvas = document.create_element("canvas")
  canvas.width = width.round()
  canvas.height = height.round()
  pen_for(canvas)
}

// Nothing can be drawn while the browser restarts its GPU. Not every browser can be asked.
pub fn is_lost(pen: Pen) -> Bool {
  pen.is_context_lost() catch _ { false }
}

pub fn trace_path(pen: Pen, points: [Point]) {
  for i, place in points {
    if i == 0 { pen.move_to(place.x, place.y) } else { pen.line_to(place.x, place.y) }
  }
}

pub fn fill_oval(pen: Pen, middle: Point, across: F64, down: F64, color: Str) {
  pen.fill_style = color
  pen.begin_path()
  pen.ellipse(middle.x, middle.y, across, down, 0, 0, tau)
  pen.fill()
}

pub fn fill_shape(pen: Pen, corners: [Point], color: Str) {
  pen.fill_style = color
  pen.begin_path()
  trace_path(pen, corners)
  pen.fill()
}

pub fn stroke_path(pen: Pen, points: [Point], width: F64, color: Str) {
  pen.stroke_style = color
  pen.line_width = width
  pen.line_cap = :round
  pen.line_join = :round
  pen.begin_path()
  trace_path(pen, points)
  pen.stroke()
}
