// The tiles on the plate, with their noodles and meatballs.
import browser
import ../rules/noodle { follow }
import ../rules/plate { Plate, Slice, slice_after, slice_count }
import ../rules/slurp { slide_distance, slurped }
import ../rules/tile { Diner, Piece, Side }
import ./colors { lit_sauce, sauce }
import ./cursor { draw_cursor }
import ./food { Length, draw_meatball, draw_noodles, draw_sauce }
import ./layout { Layout, Place }
import ./pen { Pen }
import ./point { Point, center, shortened }
import ./scene { Scene, eased, slid }

pub fn draw_tiles(pen: Pen, scene: Scene) {
  // Noodles that are being eaten have left their tiles, and are drawn with their diners.
  left = if scene.motion is :slurping(_) | :sliding(_) { slurped(scene.plate) } else { scene.plate }
  draw_sauces(pen, scene, left)

  // The cursor goes under the noodles, so that it hides none of their ends.
  if scene.cursor is some(cursor) { draw_cursor(pen, scene, cursor) }
  draw_pieces(pen, scene, left)
}

fn draw_sauces(pen: Pen, scene: Scene, left: Plate) {
  fading = if scene.motion is :sliding(progress) { eased(progress, end: 0.45) } else { 0.0 }
  for slice, tiles in scene.plate.slices {
    for ring, tile in tiles {
      if tile.is_gap() { continue }
      size = if left.slices[slice][ring].is_gap() { 1.0 - fading } else { 1.0 }
      color = if scene.lit_ring == ring { lit_sauce } else { sauce(ring) }
      draw_sauce(pen, Layout.of(left), place_of(scene, left, slice, ring), color, size)
    }
  }
}

fn draw_pieces(pen: Pen, scene: Scene, left: Plate) {
  layout = Layout.of(left)
  held = holders(left)
  var lengths = List<Length>(), meatballs = List<(Place, Diner)>()
  for slice, tiles in left.slices {
    for ring, tile in tiles {
      place = place_of(scene, left, slice, ring)
      for i, piece in tile.pieces() {
        line = trimmed(layout.line_of(place, piece), left, slice, ring, piece)
        lengths.push(Length { line, holder: held.get((slice, ring, piece)), is_on_top: i > 0 })
        if piece is :meatball(_, diner) { meatballs.push((place, diner)) }
      }
    }
  }

  draw_noodles(pen, lengths, layout.noodle_width())
  for (place, diner) in meatballs {
    draw_meatball(pen, layout.on_tile(place, center), layout.meatball_radius(), diner)
  }
}

fn place_of(scene: Scene, left: Plate, slice: Slice, ring: Size) -> Place {
  var place = Place { angle: F64(slice), ring: F64(ring) }
  match scene.motion {
    :turning(turning, past) if turning == ring => place.angle += past
    :sliding(progress) if not left.slices[slice][ring].is_gap() => {
      distance = slide_distance(scene.plate.slices[slice], left.slices[slice], ring)
      place.ring -= F64(distance) * slid(progress)
    }
    else => {}
  }

  place
}

// Who has hold of each piece, by its slice and ring. Two who share a noodle get half each.
fn holders(plate: Plate) -> Map<(Int, Int, Piece), Diner> {
  var found = Map<(Int, Int, Piece), Diner>()
  for seat in 0..slice_count {
    diner = plate.seats[seat] else continue
    noodle = follow(plate, seat)
    count = if noodle.ending is :fork(_) {
      noodle.steps.size.ceil_div(2)
    } else {
      noodle.steps.size
    }

    for step in noodle.steps[..count] { found[(step.slice, step.ring, step.piece)] = diner }
  }

  found
}

// A loose end stops at its own tile's edge, so that it can't seem to touch what's on the next.
// A meatball's noodle is left whole, since so little of it shows.
fn trimmed(
  take line: List<Point>,
  plate: Plate,
  slice: Slice,
  ring: Int,
  piece: Piece,
) -> List<Point> {
  :link(first, second) = piece else return line
  margin = Layout.of(plate).noodle_width() / 2.0 + 2.0
  if is_loose(plate, slice, ring, second) { line = shortened(line, margin) }
  if is_loose(plate, slice, ring, first) { shortened(line.reversed(), margin) } else { line }
}

fn is_loose(plate: Plate, slice: Slice, ring: Int, side: Side) -> Bool {
  match side {
    :outer => plate.slices[slice].get(ring + 1)?.piece_at(:inner) is none
    :inner => plate.slices[slice].get(ring - 1)?.piece_at(:outer) is none
    :right => plate.slices[slice_after(slice, 1)][ring].piece_at(:left) is none
    :left => plate.slices[slice_after(slice, -1)][ring].piece_at(:right) is none
  }
}
