// The dotted arrow that shows a hint.
import browser
import ./colors { ink }
import ./layout { Layout, point_at, radians }
import ./pen { Pen, draw_at, fill_circle, outline }
import ./point { blend }
import ./scene { Arrow }

const dot_spacing = 26.0

pub fn draw_arrow(pen: Pen, layout: Layout, arrow: Arrow) {
  // It runs outside the ring's middle, so that it doesn't hide a meatball.
  radius = layout.radius(F64(arrow.ring) + 0.35)
  length = (radians(arrow.to) - radians(arrow.from)).abs() * radius
  dots = (length / dot_spacing).to_int_clamped()
  for i in 0..dots {
    dot = point_at(blend(arrow.from, arrow.to, F64(i) / F64(dots)), radius)
    fill_circle(pen, dot.x, dot.y, if i == 0 { 16.0 } else { 7.0 }, "white")
    outline(pen, 3.5, ink)
  }

  draw_at(pen, point_at(arrow.to, radius), 1.0, () => {
    pen.rotate(radians(arrow.to))
    ahead = if arrow.to > arrow.from { 1.0 } else { -1.0 }
    pen.begin_path()
    pen.move_to(0, 18.0 * ahead)
    pen.line_to(21, -16.0 * ahead)
    pen.line_to(-21, -16.0 * ahead)
    pen.close_path()
    pen.fill_style = "white"
    pen.fill()
    outline(pen, 3.5, ink)
  })
}
