// In the kitchen, the empty seats, and a ring round the place or seat that's chosen.
import browser
import math { tau }
import ./colors { ink }
import ./layout { Layout, Spot, point_at, radians, seat_radius }
import ./pen { Pen, fill_circle, outline }
import ./scene { Scene }

pub fn draw_cursor(pen: Pen, scene: Scene, cursor: Spot) {
  for seat, diner in scene.party {
    if diner is not none { continue }
    at = point_at(F64(seat), seat_radius)
    fill_circle(pen, at.x, at.y, 44.0, "rgb(0 0 0 / 0.25)")
    outline(pen, 4.0, "rgb(253 248 236 / 0.55)")
  }

  angle = F64(cursor.slice)
  pen.begin_path()
  if cursor.ring is some(ring) {
    layout = Layout.of(scene.plate)
    (from, to) = (radians(angle - 0.5), radians(angle + 0.5))
    pen.arc(0, 0, layout.radius(F64(ring) + 0.5), from, to)
    pen.arc(0, 0, layout.radius(F64(ring) - 0.5), to, from, counterclockwise: true)
    pen.close_path()
  } else {
    at = point_at(angle, seat_radius)
    pen.arc(at.x, at.y, 76, 0, tau)
  }

  outline(pen, 14.0, ink)
  outline(pen, 8.0, "#ffffff")
}
