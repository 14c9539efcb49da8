// The place or the seat that's chosen in the kitchen, and putting something there.
import ../picture/layout { Layout, Spot, table_point }
import ../rules/plate { Slice, slice_after }
import ../rules/tile { Diner, Tile }
import ./worktop

var slice: Slice = 0

// This counts from 0 at the seats, so that the cursor stays put when the number of rings changes.
var depth = 1

live ring_count = worktop.draft.plate.ring_count()

pub live spot = Spot {
  slice: @slice,
  ring: if @depth == 0 { none } else { max(@ring_count - @depth, 0) },
}

// The tile under the cursor. It's none at a seat.
pub live lying = @spot.ring.map(ring => worktop.draft.plate.slices[@slice][ring])

pub fn point(event: PointerEvent) {
  point = table_point(event.x / event.width, event.y / event.height)
  chosen = Layout.of(worktop.draft.plate).spot_under(point) else return
  @slice = chosen.slice
  @depth = chosen.ring.map(ring => @ring_count - ring) else 0
}

pub fn move_round(notches: Int) { @slice = slice_after(@slice, notches) }

pub fn move_in(rings: Int) {
  @depth = (min(@depth, @ring_count) + rings).clamp(0, @ring_count)
}

pub fn seat(diner: Diner?) {
  var next = copy worktop.draft
  next.seat(@slice, diner)
  worktop.set_draft(next)
}

pub fn lay(tile: Tile) {
  ring = @spot.ring else return
  var next = copy worktop.draft
  next.lay(@slice, ring, tile)
  worktop.set_draft(next)
}
