// Small pictures of one tile or one diner, for the kitchen's buttons.
import browser
import ../rules/plate { Slice }
import ../rules/tile { Diner, Tile }
import ./colors { bare, groove, sauce }
import ./faces { Face, draw_face }
import ./food { Length, draw_meatball, draw_noodles }
import ./layout { flat_line_of }
import ./pen { Pen, fill_circle, outline }
import ./point { center }

// Puts the origin in the middle of the canvas, which is then `width` across.
fn frame(pen: Pen, width: F64) {
  scale = F64(pen.canvas.width) / width
  pen.scale(scale, scale)
  pen.translate(width / 2.0, width / 2.0)
  pen.line_cap = :round
  pen.line_join = :round
}

fn draw_nothing(pen: Pen) {
  fill_circle(pen, 0.0, 0.0, 44.0, bare)
  outline(pen, 4.0, groove)
}

pub fn paint_tile(pen: Pen, tile: Tile, slice: Slice) {
  frame(pen, 100.0)
  if tile.is_gap() { return draw_nothing(pen) }
  fill_circle(pen, 0.0, 0.0, 46.0, sauce(1))

  var lengths = List<Length>()
  for i, piece in tile.pieces() {
    lengths.push(Length {
      line: flat_line_of(piece, F64(slice), 80.0),
      holder: none,
      is_on_top: i > 0,
    })
  }

  draw_noodles(pen, lengths, 12.0)
  if tile.under is some(:meatball(_, diner)) { draw_meatball(pen, center, 22.0, diner) }
}

pub fn paint_sitter(pen: Pen, sitter: Diner?) {
  frame(pen, 200.0)
  diner = sitter else return draw_nothing(pen)
  draw_face(pen, Face { diner, mood: :hungry, gaze: center })
}
