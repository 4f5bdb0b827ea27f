// Filled shapes, each in one call.
import browser
import math { tau }

import ./camera { Camera }
import ./point { Point }

pub type Pen = CanvasRenderingContext2D

pub const ink = "#26303a"
pub const shadow = "rgb(15 25 35 / 0.25)"

pub fn disc(pen: Pen, x: F64, y: F64, radius: F64, color: Str) {
  oval(pen, x, y, radius, radius, color)
}

pub fn oval(pen: Pen, x: F64, y: F64, long: F64, short: F64, color: Str, turn: F64 = 0.0) {
  pen.fill_style = color
  pen.begin_path()
  pen.ellipse(x, y, long, short, turn, 0, tau)
  pen.fill()
}

// A rounded box from `from` to `to`, which is centered on the line at `y`.
pub fn bar(pen: Pen, from: F64, to: F64, half_width: F64, radius: F64, color: Str, y: F64 = 0.0) {
  pen.fill_style = color
  pen.begin_path()
  pen.round_rect(from, y - half_width, to - from, 2.0 * half_width, radius)
  pen.fill()
}

pub fn ring(pen: Pen, x: F64, y: F64, radius: F64, width: F64, color: Str) {
  pen.stroke_style = color
  pen.line_width = width
  pen.begin_path()
  pen.arc(x, y, radius, 0, tau)
  pen.stroke()
}

pub fn line(pen: Pen, from: Point, to: Point, width: F64, color: Str) {
  pen.stroke_style = color
  pen.line_width = width
  pen.begin_path()
  pen.move_to(from.x, from.y)
  pen.line_to(to.x, to.y)
  pen.stroke()
}

// Draws with the origin at a place, and the x axis turned by an angle.
pub fn placed(pen: Pen, at: Point, angle: F64, draw: fn()) {
  pen.save()
  pen.translate(at.x, at.y)
  pen.rotate(angle)
  draw()
  pen.restore()
}

// Draws in the map's meters.
pub fn on_map(pen: Pen, camera: Camera, draw: fn()) {
  origin = camera.to_screen(Point {})
  along = camera.turned(Point { x: camera.scale })
  across = camera.turned(Point { y: camera.scale })
  pen.save()
  pen.transform(along.x, along.y, across.x, across.y, origin.x, origin.y)
  draw()
  pen.restore()
}

// Bold text that's centered on a pixel.
pub fn label(pen: Pen, text: Str, at: Point, size: F64, color: Str, outline: F64 = 0.0) {
  pen.font = "bold {size}px ui-rounded, 'Trebuchet MS', system-ui, sans-serif"
  pen.text_align = :center
  pen.text_baseline = :middle
  if outline > 0.0 {
    pen.line_join = :round
    pen.line_width = outline
    pen.stroke_style = ink
    pen.stroke_text(text, at.x, at.y)
  }

  pen.fill_style = color
  pen.fill_text(text, at.x, at.y)
}
