// The bare plate, and the garnish in its middle.
import browser
import ../rules/plate { slice_count }
import ./colors { bare, china, groove }
import ./layout { Layout, hub_radius, noodles_radius, plate_radius, point_at, radians }
import ./pen { Pen, fill_circle, outline, stroke_circle, stroke_line }
import ./point { center }

const glaze = "#2f5f9e"

pub fn draw_plate(pen: Pen, layout: Layout) {
  fill_circle(pen, 0.0, 14.0, plate_radius + 10.0, "rgb(0 0 0 / 0.14)")
  fill_circle(pen, 0.0, 9.0, plate_radius + 2.0, "rgb(0 0 0 / 0.22)")
  fill_circle(pen, 0.0, 0.0, plate_radius, china)
  stroke_circle(pen, plate_radius - 7.0, 4.0, glaze)
  for i in 0..64 {
    dot = point_at(F64(i) / 8.0, plate_radius - 22.0)
    fill_circle(pen, dot.x, dot.y, if i % 4 == 0 { 4.5 } else { 2.2 }, glaze)
  }

  // These grooves show where the rings and slices are once their tiles have gone.
  fill_circle(pen, 0.0, 0.0, noodles_radius + 4.0, bare)
  for ring in 0..layout.ring_count {
    stroke_circle(pen, layout.radius(F64(ring) + 0.5), 2.0, groove)
  }

  for slice in 0..slice_count {
    edge = F64(slice) + 0.5
    stroke_line(pen, [center, point_at(edge, noodles_radius)], 2.0, "#e5d8ba")
  }

  draw_garnish(pen)
}

fn draw_garnish(pen: Pen) {
  fill_circle(pen, 0.0, 0.0, hub_radius - 3.0, china)
  stroke_circle(pen, hub_radius - 14.0, 2.5, glaze)
  for (angle, size) in [(-1.7, 0.8), (1.5, 0.8), (-0.1, 1.15)] {
    pen.save()
    pen.translate(-7, 22)
    pen.rotate(radians(angle))
    pen.scale(size, size)
    pen.begin_path()
    pen.move_to(0, 0)
    pen.bezier_curve_to(8, -30, 42, -24, 58, 0)
    pen.bezier_curve_to(42, 24, 8, 30, 0, 0)
    pen.fill_style = "#4c9a3f"
    pen.fill()
    outline(pen, 2.5, "#27592a")
    stroke_line(pen, [center, center.moved(44.0, 0.0)], 2.0, "#27592a")
    pen.restore()
  }
}
