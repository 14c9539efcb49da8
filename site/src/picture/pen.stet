// A few strokes that all of the drawings use.
import browser
import math { tau }
import ./colors { ink }
import ./point { Point }

pub type Pen = CanvasRenderingContext2D

// Paints a still picture, and paints it again whenever the browser has reset its graphics, which
// wipes every canvas.
pub fn paint_still(canvas: HTMLCanvasElement, paint: fn(Pen)) {
  pen = canvas.get_context("2d") else return
  loop {
    pen.reset()
    paint(pen)
    _ = await canvas.next_contextrestored()
  }
}

pub fn fill_oval(pen: Pen, x: F64, y: F64, across: F64, down: F64, color: Str, tilt: F64 = 0.0) {
  pen.begin_path()
  pen.ellipse(x, y, across, down, tilt, 0, tau)
  pen.fill_style = color
  pen.fill()
}

pub fn fill_circle(pen: Pen, x: F64, y: F64, radius: F64, color: Str) {
  fill_oval(pen, x, y, radius, radius, color)
}

// Strokes the path that was last begun, which may just have been filled.
pub fn outline(pen: Pen, width: F64, color: Str) {
  pen.line_width = width
  pen.stroke_style = color
  pen.stroke()
}

pub fn stroke_circle(pen: Pen, radius: F64, width: F64, color: Str) {
  pen.begin_path()
  pen.arc(0, 0, radius, 0, tau)
  outline(pen, width, color)
}

pub fn add_line(pen: Pen, line: [Point]) {
  for i, point in line {
    if i == 0 { pen.move_to(point.x, point.y) } else { pen.line_to(point.x, point.y) }
  }
}

pub fn stroke_line(pen: Pen, line: [Point], width: F64, color: Str) {
  pen.begin_path()
  add_line(pen, line)
  outline(pen, width, color)
}

pub fn write(pen: Pen, text: Str, x: F64, baseline: F64, size: Int) {
  pen.font = "bold {size}px system-ui, sans-serif"
  pen.text_align = :center
  pen.fill_style = ink
  pen.fill_text(text, x, baseline)
}

// Runs `draw` with the origin moved to `origin`, and then puts the pen back as it was.
pub fn draw_at(pen: Pen, origin: Point, scale: F64, draw: fn()) {
  pen.save()
  pen.translate(origin.x, origin.y)
  pen.scale(scale, scale)
  draw()
  pen.restore()
}
