// Paints the whole table.
import browser
import ../rules/noodle { follow }
import ../rules/plate { Plate, slice_count }
import ../rules/tile { Diner, Piece }
import ./china { draw_plate }
import ./colors { sauce }
import ./food { Length, draw_meatball, draw_noodles, draw_sauce }
import ./layout { Layout, Place, table_radius }
import ./pen { Pen }
import ./point { center }

pub fn paint(pen: Pen, plate: Plate) {
  scale = F64(pen.canvas.width) / (2.0 * table_radius)
  pen.reset()
  pen.scale(scale, scale)
  pen.translate(table_radius, table_radius)
  pen.line_cap = :round
  pen.line_join = :round
  draw_plate(pen, Layout.of(plate))
  draw_tiles(pen, plate)
}

// Who has hold of each piece, by its slice and ring.
fn holders(plate: Plate) -> Map<(Int, Int, Piece), Diner> {
  var found = Map<(Int, Int, Piece), Diner>()
  for seat in 0..slice_count {
    diner = plate.seats[seat] else continue
    for step in follow(plate, seat).steps { found[(step.slice, step.ring, step.piece)] = diner }
  }

  found
}

fn draw_tiles(pen: Pen, plate: Plate) {
  layout = Layout.of(plate)
  held = holders(plate)
  var lengths = List<Length>(), meatballs = List<(Place, Diner)>()
  for slice, tiles in plate.slices {
    for ring, tile in tiles {
      if tile.is_gap() { continue }
      place = Place { angle: F64(slice), ring: F64(ring) }
      draw_sauce(pen, layout, place, sauce(ring))
      for piece in tile.pieces() {
        holder = held.get((slice, ring, piece))
        lengths.push(Length {
          line: layout.line_of(place, piece),
          holder,
          is_on_top: tile.over == piece,
        })

        if piece is :meatball(_, diner) { meatballs.push((place, diner)) }
      }
    }
  }

  draw_noodles(pen, lengths, layout.noodle_width())
  for (place, diner) in meatballs {
    draw_meatball(pen, layout.on_tile(place, center), layout.meatball_radius(), diner)
  }
}
