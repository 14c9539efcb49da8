// A fork, which pulls out like an aerial when it has to reach in over gaps.
import browser
import ../rules/tile { Diner }
import ./colors { color_of, ink, pasta_edge }
import ./layout { radians, seat_radius }
import ./pen { Pen, fill_circle, outline, stroke_line }
import ./point { Point }

const steel = "#d9e0e6"
const steel_edge = "#46525c"
const paw_radius = seat_radius - 56.0

// `reach` is the distance from the plate's center to the edge of the tile that the fork is in.
pub fn draw_fork(pen: Pen, seat: Int, reach: F64, diner: Diner, has_noodle: Bool) {
  pen.save()
  pen.rotate(radians(F64(seat)))
  for (width, color) in [(5.0, steel_edge), (0.0, steel)] {
    stroke_line(pen, [along(reach + 34.0, 0.0), along(seat_radius, 0.0)], 8.0 + width, color)
    pen.begin_path()
    for across in [-12.0, 12.0] {
      pen.move_to(reach - 14.0, across)
      pen.line_to(reach + 20.0, across)
      pen.quadratic_curve_to(reach + 34.0, across, reach + 36.0, 0)
    }

    pen.move_to(reach - 14.0, 0)
    pen.line_to(reach + 34.0, 0)
    outline(pen, 4.5 + width, color)
  }

  if has_noodle { draw_twirl(pen, reach, diner) }
  fill_circle(pen, paw_radius, 0.0, 15.0, color_of(diner))
  outline(pen, 3.5, ink)
  pen.restore()
}

fn along(distance: F64, across: F64) -> Point { Point { x: distance, y: across } }

fn draw_twirl(pen: Pen, reach: F64, diner: Diner) {
  for at in [reach + 5.0, reach - 6.0] {
    stroke_line(pen, [along(at - 2.0, -15.0), along(at + 2.0, 15.0)], 15.0, pasta_edge)
    outline(pen, 10.0, color_of(diner))
  }
}
