// Paints the whole table.
import browser
import ./arrow { draw_arrow }
import ./china { draw_plate }
import ./diners { draw_diners }
import ./layout { Layout, table_radius }
import ./pen { Pen }
import ./scene { Scene }
import ./tiles { draw_tiles }

pub fn paint(pen: Pen, scene: Scene) {
  scale = F64(pen.canvas.width) / (2.0 * table_radius)
  pen.reset()
  pen.scale(scale, scale)
  pen.translate(table_radius, table_radius)
  pen.line_cap = :round
  pen.line_join = :round
  draw_plate(pen, Layout.of(scene.plate))
  draw_tiles(pen, scene)
  draw_diners(pen, scene)
  if scene.arrow is some(arrow) { draw_arrow(pen, Layout.of(scene.plate), arrow) }
}
