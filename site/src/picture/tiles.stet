// The tiles on the plate, with their noodles and meatballs.
import browser
import ../rules/noodle { follow }
import ../rules/plate { Plate, Slice, slice_after, slice_count }
import ../rules/tile { Diner, Piece, Side }
import ./colors { lit_sauce, sauce }
import ./food { Length, draw_meatball, draw_noodles, draw_sauce }
import ./layout { Layout, Place }
import ./pen { Pen }
import ./point { Point, center, shortened }
import ./scene { Scene }

pub fn draw_tiles(pen: Pen, scene: Scene) {
  plate = scene.plate
  layout = Layout.of(plate)
  held = holders(plate)
  var lengths = List<Length>(), meatballs = List<(Place, Diner)>()
  for slice, tiles in plate.slices {
    for ring, tile in tiles {
      if tile.is_gap() { continue }
      place = place_of(scene, slice, ring)
      draw_sauce(pen, layout, place, if scene.lit_ring == ring { lit_sauce } else { sauce(ring) })
      for piece in tile.pieces() {
        line = trimmed(layout.line_of(place, piece), plate, slice, ring, piece)
        holder = held.get((slice, ring, piece))
        lengths.push(Length {
          line,
          holder,
          is_on_top: tile.over == piece and tile.under is not none,
        })

        if piece is :meatball(_, diner) { meatballs.push((place, diner)) }
      }
    }
  }

  draw_noodles(pen, lengths, layout.noodle_width())
  for (place, diner) in meatballs {
    draw_meatball(pen, layout.on_tile(place, center), layout.meatball_radius(), diner)
  }
}

fn place_of(scene: Scene, slice: Slice, ring: Int) -> Place {
  match scene.motion {
    :turning(turning, past) if turning == ring => Place {
      angle: F64(slice) + past,
      ring: F64(ring),
    }
    else => Place { angle: F64(slice), ring: F64(ring) }
  }
}

// Who has hold of each piece, by its slice and ring.
fn holders(plate: Plate) -> Map<(Int, Int, Piece), Diner> {
  var found = Map<(Int, Int, Piece), Diner>()
  for seat in 0..slice_count {
    diner = plate.seats[seat] else continue
    for step in follow(plate, seat).steps { found[(step.slice, step.ring, step.piece)] = diner }
  }

  found
}

// A loose end stops at its own tile's edge, so that it can't seem to touch what's on the next.
// A meatball's noodle is left whole, since so little of it shows.
fn trimmed(
  take line: List<Point>,
  plate: Plate,
  slice: Slice,
  ring: Int,
  piece: Piece,
) -> List<Point> {
  :link(first, second) = piece else return line
  margin = Layout.of(plate).noodle_width() / 2.0 + 2.0
  if is_loose(plate, slice, ring, second) { line = shortened(line, margin) }
  if is_loose(plate, slice, ring, first) { shortened(line.reversed(), margin) } else { line }
}

fn is_loose(plate: Plate, slice: Slice, ring: Int, side: Side) -> Bool {
  match side {
    :outer => plate.slices[slice].get(ring + 1)?.piece_at(:inner) is none
    :inner => plate.slices[slice].get(ring - 1)?.piece_at(:outer) is none
    :right => plate.slices[slice_after(slice, 1)][ring].piece_at(:left) is none
    :left => plate.slices[slice_after(slice, -1)][ring].piece_at(:right) is none
  }
}
